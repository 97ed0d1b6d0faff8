// Also previews and reviews the plan with the most closures, and has all 200 stations fetch its
// pages at once, which takes too long for every change.
// Like a script in test/, it runs in an empty folder, with PROGRAM, PORT and URL set.
import ../test/run

fn main() { run.try_largest_plans(is_full: true) }
