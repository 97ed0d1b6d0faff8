// The rest of test/crowds.stet's plans. Like a script in test/, it runs in an empty folder, with
// PROGRAM, PORT and URL set.
import ../test/crowds

fn main() {
  crowds.serve_everyone_at_once("district", crowds.one_district())
  crowds.serve_everyone_at_once("pages", crowds.most_pages())
}
