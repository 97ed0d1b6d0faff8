// The rest of test/crowds.stet's plans. Like a script in test/, it runs in an empty folder, with
// PROGRAM, PORT and URL set.
import ../test/crowds
import ../test/support/lines

fn main() {
  crowds.serve_everyone_at_once("district", lines.one_district())
  crowds.serve_everyone_at_once("pages", lines.most_pages())
}
