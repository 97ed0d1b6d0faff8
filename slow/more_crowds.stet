// The rest of test/crowds.stet's plans.
import ../test/support/crowd { serve_everyone_at_once }
import ../test/support/lines { most_pages, one_district }

fn main() {
  serve_everyone_at_once("district", one_district())
  serve_everyone_at_once("pages", most_pages())
}
