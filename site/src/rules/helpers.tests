import ./ground { Column, Ground, Row, Square }
import ./parks { Park }
import ./steps
import ./trial { Setup }

pub const test_ground = Ground.from_map("""
  .....s...B.....
  ...............
  ...............
  .*.....#.......
  .*.............
  ...............
  .......O......*
  """)

pub fn square(column: Column, row: Row) -> Square { Square { column, row } }

// These were found by a search, with a separate simulator.
pub fn solution(park: Park) -> List<Text> {
  match park {
    :opening_day => ["LLUUULLUUU", "RRURUUUURU"]
    :taking_turns => ["UULLLLUULUU", "RRUUUUUU"]
    :three_cheers => ["LUUUUUU", "URRURRRRUUUU"]
    :upstaged => ["UUUUUULLL", "RUUUUUURRRR"]
    :drought => ["LLUUUULUU", "UURRRUUUU"]
    :long_way => ["UUURRUUURRRRR", "RUURRRRRRRRRRUURUU"]
    :double_act => ["LUUUUUULL", "RUUURRUUU"]
    :your_own => ["UULLLULUUUR", "RRRUUUUUU"]
  }
}

pub fn setup_with(park: Park, routes: [Text]) -> Setup {
  fresh = park.fresh_setup()
  Setup { ..fresh, plan: steps.to_plan(fresh.plan.ground, routes) }
}
