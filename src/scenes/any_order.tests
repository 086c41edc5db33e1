// Pairing records with --any-order.
import server/scenarios { CommandResult, run_command }
import ../decoder { Format }
import ../main { Pause, both, count_of, lines_of, prints, prints_lines, stutters, with_versions }
import ../samples { Digit }

with scenarios

test "in any order, a header stays first and a row of several lines stays whole" {
  was = prints("id,note\n1,a\n2,\"b\nc\"\n3,d\n4,e\n")
  now = prints("id,note\n4,e\n3,\"d\"\n2,\"b\nc\"\n1,a\n")
  with_versions(was, now, () => {
    expect run_command("{both} --any-order -f csv --lookahead 1") == CommandResult {
      exit_code: 0,
      stdout: """
        EQUIVALENT

        old: 4 records, exited with 0
        new: 4 records, exited with 0

          4  matched
          0  changed
          0  only in old
          0  only in new

        """,
    }
  })
}

test "in any order, examples and ties go by the old lines" {
  was = prints(
    "id,name,price\n1,ann,2.50\n2,bo,3.10\n3,cy,4.00\n4,di,9.99\n5,ed,1.00\n6,flo,7.00\n7,gus,8.00\n"
  )
  now = prints(
    "id,name,price\n7,gus,8.00\n6,Flo,7.00\n8,hal,1.00\n5,ed,1.50\n4,Di,9.99\n3,cy,4.01\n1,ann,2.60\n"
  )
  with_versions(was, now, () => {
    expect run_command("{both} --any-order -f csv -k id -t price=0.01") == CommandResult {
      exit_code: 1,
      stdout: """
        DIFFERENT

        old: 7 records, exited with 0
        new: 7 records, exited with 0

          2  matched (1 within tolerance)
          4  changed
          1  only in old
          1  only in new

        Changed records, by kind
          2 records: price increased
            old line 2, new line 8
              price: "2.50" -> "2.60"
            old line 6, new line 5
              price: "1.00" -> "1.50"
          2 records: name changed case
            old line 5, new line 6
              name: "di" -> "Di"
            old line 7, new line 3
              name: "flo" -> "Flo"

        Only in old: 1 record
          line 3: 2,bo,3.10

        Only in new: 1 record
          line 4: 8,hal,1.00

        """,
    }
  })
}

test "in any order, the latest copies are left over, and nothing is changed without a key" {
  was = prints("a\nb\na\nred fox\na\n")
  now = prints("red dog\nb\na\na\nb\n")
  with_versions(was, now, () => {
    expect run_command("{both} --any-order") == CommandResult {
      exit_code: 1,
      stdout: """
        DIFFERENT

        old: 5 records, exited with 0
        new: 5 records, exited with 0

          3  matched
          0  changed
          2  only in old
          2  only in new

        Only in old: 2 records
          line 4: red fox
          line 5: a

        Only in new: 2 records
          line 1: red dog
          line 5: b

        """,
    }
  })
}

test "in any order, the very same records are matched before those that are alike" {
  was = prints("Ann\nbo\nann\n")
  now = prints("ann\nBO\n")
  with_versions(was, now, () => {
    expect run_command("{both} --any-order -t line=case") == CommandResult {
      exit_code: 1,
      stdout: """
        DIFFERENT

        old: 3 records, exited with 0
        new: 2 records, exited with 0

          2  matched (1 within tolerance)
          0  changed
          1  only in old
          0  only in new

        Only in old: 1 record
          line 1: Ann

        """,
    }
  })
}

test "in any order, records whose key repeats aren't paired by a guess" {
  was = prints("id,v\n1,10\n1,20\n2,30\n2,40\n3,50\n3,60\n")
  now = prints("id,v\n2,35\n1,20\n1,11\n")
  with_versions(was, now, () => {
    expect run_command("{both} --any-order -f csv -k id") == CommandResult {
      exit_code: 1,
      stdout: """
        DIFFERENT

        old: 6 records, exited with 0
        new: 3 records, exited with 0

          1  matched
          1  changed
          4  only in old
          1  only in new

        Warning: 3 records couldn't be paired, since their key repeats.

        Changed records, by kind
          1 record: v increased
            old line 2, new line 4
              v: "10" -> "11"

        Only in old: 4 records
          line 4: 2,30
          line 5: 2,40
          line 6: 3,50

        Only in new: 1 record
          line 2: 2,35

        """,
    }
  })
}

test "in any order, keys agree by their text, and a record with no key has no changed partner" {
  was = prints_lines([
    `{"id":1,"v":"a","meta":{"at":1}}`,
    `{"id":1,"v":"b","meta":{"at":2}}`,
    `{"id":2,"v":"c"}`,
    `oops`,
    `bad row`,
  ])
  now = prints_lines([
    `bad rows`,
    `{"id":"2","v":"c"}`,
    `oops`,
    `{"v":"b","id":1}`,
    `{"id":1,"v":"a","meta":{"at":9}}`,
  ])
  with_versions(was, now, () => {
    expect run_command("{both} --any-order -f jsonl -k id -t meta=ignore") == CommandResult {
      exit_code: 1,
      stdout: """
        DIFFERENT

        old: 5 records, exited with 0
        new: 5 records, exited with 0

          3  matched (2 within tolerance)
          1  changed
          1  only in old
          1  only in new

        Changed records, by kind
          1 record: id changed type
            old line 3, new line 2
              id: 2 -> "2"

        Only in old: 1 record
          line 5: bad row

        Only in new: 1 record
          line 1: bad rows

        """,
    }
  })
}

test "in any order, the same records aren't equivalent after an abnormal end" {
  was = prints("a\nb\nc\n")
  now = prints("c\nb\na\n", 4)
  with_versions(was, now, () => {
    expect run_command("{both} --any-order") == CommandResult {
      exit_code: 3,
      stdout: """
        INCONCLUSIVE: a version ended abnormally

        old: 3 records, exited with 0
        new: 3 records, exited with 4

          3  matched
          0  changed
          0  only in old
          0  only in new

        """,
    }
  })
}

test "in any order, a numeric tolerance with no key is refused before either version starts" {
  with_versions(prints("id,price\n1,2\n"), prints("id,price\n1,2\n"), () => {
    options = "{both} --any-order -f csv -t {each("price=0.01", "price=0", "*=1%", "typo=1")}"
    refusal = run_command(options)
    expect refusal.exit_code == 2 and refusal.stdout == "" and refusal.stderr.contains("--key")
    expect Exec.calls.is_empty()
    expect run_command("{options} -k id").exit_code == 0
    expect run_command("{both} --any-order -f csv -t price=1 -t price=exact").exit_code == 0
  })
}

test "in any order, the warning of repeated keys follows those of unseen fields" {
  with_versions(prints("id,v\n" + "1,a\n".repeat(1000)), prints("v,id\nb,1\n"), () => {
    expect run_command("{both} --any-order -f csv -k id -k typo --lookahead 1").stdout.contains("""
      only in new

      Warning: no record has the field "typo".

      Warning: 1,001 records couldn't be paired, since their key repeats.

      The headers differ
      """)
  })
}

test "in any order, headers and unseen names keep their rules" {
  (now, options, exit_code) = each(
    ("price,id\n4,3\n2,1\n", "", 1),
    ("price,id\n4,3\n2,1\n", "-t *=ignore -k id -t pirce=exact", 2),
    ("id,price\n3,5\n1,2\n", "-t *=ignore -k id -t pirce=exact", 2),
    ("id,price\n3,4\n1,2\n", "-t *=ignore -t pirce=exact", 0),
    ("id,price,note\n3,4,x\n1,2,y\n", "-t *=case -t note=ignore", 0),
  )
  with_versions(prints("id,price\n1,2\n3,4\n"), prints(now), () => {
    expect run_command("{both} --any-order -f csv {options}").exit_code == exit_code
  })
}

test "in any order, every format counts each record once, and timing changes nothing" (
  format: Format,
  olds: List<Digit>,
  other: List<Digit>?,
  pauses: List<Pause>,
) {
  news = other else olds.reversed()
  (was, now) = (lines_of(olds), lines_of(news))
  with_versions(stutters(was, pauses), stutters(now, pauses.reversed()), () => {
    options = "-f {format.name} --no-header --any-order in"
    result = run_command("{both} {options} --lookahead 1")
    expect result.exit_code == Int(olds.sorted() != news.sorted())
    common = [0, 1, 2].sum(digit => min(olds.count(n => n == digit), news.count(n => n == digit)))
    expect count_of("matched", result.stdout) == common and count_of("changed", result.stdout) == 0
    expect count_of("only in old", result.stdout) == olds.size - common
    expect count_of("only in new", result.stdout) == news.size - common
    Exec.register("bash", prints(was), ["first"])
    Exec.register("bash", prints(now), ["second"])
    expect run_command("--old first --new second {options}") == result
  })
}
