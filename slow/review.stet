// Also previews and reviews the plan with the most closures, has all 200 stations fetch its
// pages at once, and does the same with the most outages and moves. That's too slow for every
// change. Like a script in test/, it runs in an empty folder, with PROGRAM, PORT and URL set.
import ../test/run

fn main() { run.try_largest_plans(is_full: true) }
