<svg xmlns="http://www.w3.org/2000/svg" viewBox="0 0 32 32"><rect width="32" height="32" rx="7" fill="#3588c9"/><path d="M15 24 12 12a4 4 0 1 1 0-6 4.5 4.5 0 0 1 8 0 4 4 0 1 1 0 6l-3 12z" fill="#fff"/><path d="m5 32 8-9h6l8 9z" fill="#e9d9b8"/></svg>
