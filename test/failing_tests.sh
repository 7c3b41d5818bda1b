#!/bin/sh
# Runs tests that find large leaks, in a program that imports the package. Each has to fail at its
# own line, in time, with the summary's text and nothing more.
set -eu

package=$PWD
folder=$(mktemp -d)
trap 'rm -rf "$folder"' EXIT
cd "$folder"
stet new app tool empty > /dev/null
cd app
stet add "$package" scope/heapcheck > /dev/null 2>&1

cat > src/main.tests <<'END'
import scope/heapcheck { Object, ObjectHeap }

fn fill_pool(edit heap: ObjectHeap, count: Size) -> List<Object> {
  pool = heap.allocate(heap.define_type("Pool", []), items: count)
  heap.set_root("pool", pool)
  session_type = heap.define_type("Session", [])
  sessions = List.filled_by(count, _ => heap.allocate(session_type))
  for index, session in sessions { heap.set_item(pool, index, session) }
  sessions
}

test "many instances" {
  var heap = ObjectHeap.new()
  heap.assert_at_most(10, of: heap.type_of(fill_pool(edit heap, 100_000)[0]))
  heap.collect().require_no_failures()  // many instances
}

test "a million instances" {
  var heap = ObjectHeap.new()
  heap.assert_at_most(10, of: heap.type_of(fill_pool(edit heap, 1_000_000)[0]))
  expect heap.collect().require_no_failures() succeeds  // a million instances
}

test "a million failures" {
  var heap = ObjectHeap.new()
  for session in fill_pool(edit heap, 1_000_000) { heap.assert_dead(session) }
  heap.collect().require_no_failures()  // a million failures
}
END

# Takes a test's title and its summary. One that outlasts stet's 30 s is inconclusive, not failed.
expect_failure() {
  line=$(grep -n "// $1\$" src/main.tests | cut -d: -f1)
  status=0
  stet test --only "$1" > output 2>&1 || status=$?
  if [ $status != 1 ] \
    || ! grep -qxF "src/main.tests:$line: failed: \"$1\"" output \
    || ! grep -qF "AssertionsFailed { summary: \"$2\" }" output \
    || [ "$(wc -c < output)" -gt 1000 ]; then
    echo "\"$1\" didn't fail as it should:"
    head -c 2000 output
    exit 1
  fi
}

limit='1 assertion failed\n1x Session should have at most 10 instances, but has'
dead='1000000 assertions failed\n1000000x Session#2 should be dead, but is still reachable'
expect_failure "many instances" "100001 live, 0 freed, $limit 100000:\\n  100000x pool[0]"
expect_failure "a million instances" "1000001 live, 0 freed, $limit 1000000:\\n  1000000x pool[0]"
expect_failure "a million failures" "1000001 live, 0 freed, $dead:\\n  pool[0]"
