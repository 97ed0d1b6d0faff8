// Whatever has been released, everything can be asked of the built server at once, in 1 GB.
import ./support/crowd { serve_everyone_at_once }
import ./support/lines { longest_json, most_roads_named, one_card }

// All five plans take over a minute, so slow/ has the other two.
fn main() {
  serve_everyone_at_once("roads", most_roads_named())
  serve_everyone_at_once("card", one_card())
  serve_everyone_at_once("json", longest_json())
}
