// Reads a saved notebook, which may have been damaged, or written by another version.
import json { Json }
import ./basin { Flow }
import ./geyser { Geyser }
import ./ground { Square }
import ./notebook { Chalking, Design, Notebook }
import ./parks { Park }
import ./promise { Round }

// Only the parts that can't be read are lost, so that a bad design doesn't take the stars with it.
// If nothing can be read, the result is none.
pub fn read(text: Str) -> Notebook? {
  // Decoding skips names that it doesn't know, so a blank notebook may mean that nothing was read.
  if json.try_decode<Notebook>(text) is some(whole) and whole != Notebook {} { return whole }

  lenient = json.Options { allow_duplicates: true, keep_deeper_raw: true }
  doc = json.parse_with(text, lenient) catch _ { return none }
  var rescue = Rescue {}
  found = Notebook {
    routes: rescue.routes(doc.at("routes")),
    won: rescue.list<Text>(doc.at("won")),
    won_with_help: rescue.list<Text>(doc.at("won_with_help")),
    chalked: rescue.list<Chalking>(doc.at("chalked")),
    design: rescue.design(doc.at("design")),
  }

  if rescue.has_read_anything { return found }

  // A notebook that really is blank has lost nothing.
  doc.root().decode_strict<Notebook>() catch _ { none }
}

// What's found doesn't show whether anything was read, since some lost parts get a stand-in. So
// each part is noted as it's read.
type Rescue { has_read_anything: Bool = false }

fn Rescue.note<T: Owned>(edit self, take part: T?) -> T? {
  if part is not none { @has_read_anything = true }
  part
}

fn Rescue.list<T: Json + Owned>(edit self, saved: json.Node) -> List<T> {
  items = saved.as_list() else return []
  items.list().filter_map(item => @note(decoded<T>(item)))
}

// A route that can't be read is left undug. A park that was saved with no routes has been read too.
fn Rescue.routes(edit self, saved: json.Node) -> Map<Text, List<Text>> {
  var found = Map<Text, List<Text>>()
  for park in saved.as_object() else json.no_members {
    routes = park.value.as_list()?.list() else continue
    if routes.is_empty() { @has_read_anything = true }
    found[park.name] = routes.map(route => @note(decoded<Text>(route)) else "")
  }

  found
}

// A flow or a round that the workshop wouldn't allow goes back to what the park began with.
fn Rescue.design(edit self, saved: json.Node) -> Design? {
  if saved.as_object() is none { return none }
  fresh = Park.your_own.fresh_setup()
  Design {
    flow: @note(flow_in(saved)) else fresh.flow,
    round: @note(round_in(saved)) else fresh.round,
    magma: @list<Square>(saved.at("magma")),
    granite: @list<Square>(saved.at("granite")),
  }
}

fn flow_in(design: json.Node) -> Flow? { Flow.of(try design.at("flow").as_int()) }

fn round_in(design: json.Node) -> Round? { Round.of(try decoded<List<Geyser>>(design.at("round"))) }

fn decoded<T: Json + Owned>(saved: json.Node) -> T? {
  some(saved.decode<T>()) catch _ { none }
}
