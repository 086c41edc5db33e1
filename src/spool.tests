import server/scenarios

type Step = push(List<u8>) | pop

test "bytes come out as they went in" (steps: List<Step>, limit: u8) with scenarios {
  scenarios.run(() => 0, autostart: false, () => {
    var spool = Spool(Int(limit) % 8), pushed = List<u8>(), popped = List<u8>()
    for step in steps {
      match step {
        :push(chunk) => {
          pushed.extend(chunk)
          spool.push(chunk)
        }
        :pop => popped.append(spool.pop() else [])
      }

      expect spool.size() == pushed.size - popped.size
      expect spool.is_empty() == (popped.size == pushed.size) and spool.memory_bytes < 8
    }

    while spool.pop() is some(chunk) { popped.extend(chunk) }
    expect popped == pushed
  })
}
