// CSV and TSV output: rules and keys for columns, odd names and malformed rows.
import server/scenarios { CommandResult, run_command }
import ../main { both, prints, with_versions }

with scenarios

// Pieces of a name that mean something elsewhere in the program.
table NamePiece | text: Str {
  equals        | "="
  letter        | "a"
  rule          | "case"
  dot           | "."
  brackets      | "[]"
  digit         | "2"
  unparsed      | "(unparsed)"
  lone_value    | "(value)"
}

fn name_of(pieces: [NamePiece]) -> Text { pieces.first_items(3).map(piece => piece.text).join("") }

test "tolerances decide between exit codes 0 and 1" {
  with_versions(prints("id,price\n1,2.50\n"), prints("id,price\n1,2.51\n"), () => {
    expect run_command("{both} -f csv -t price=0.01").exit_code == 0
    expect run_command("{both} -f csv -t price=0.009").exit_code == 1
    expect run_command("{both} -f csv -t id=0.01").exit_code == 1
    expect run_command("{both} -f csv --no-header -t 2=0.01").exit_code == 0
  })
}

test "a relative tolerance includes its edge" {
  was = prints("id\tprice\n1\t200\n2\t200\n")
  with_versions(was, prints("id\tprice\n1\t201\n2\t201.01\n"), () => {
    expect run_command("{both} -f tsv -k id -t price=0.5%") == CommandResult {
      exit_code: 1,
      stdout: """
        DIFFERENT

        old: 2 records, exited with 0
        new: 2 records, exited with 0

          1  matched (1 within tolerance)
          1  changed
          0  only in old
          0  only in new

        Changed records, by kind
          1 record: price increased
            old line 3, new line 3
              price: "200" -> "201.01"

        """,
    }
  })
}

test "--kinds and --examples shorten the report" {
  was = prints("id,name,n\n1,ann,5\n2,bo,5\n3,cy,5\n")
  with_versions(was, prints("id,name,n\n1,Ann,6\n2,Bo,5\n3,Cy,5\n"), () => {
    expect run_command("{both} -f csv -k id --kinds 1 --examples 1") == CommandResult {
      exit_code: 1,
      stdout: """
        DIFFERENT

        old: 3 records, exited with 0
        new: 3 records, exited with 0

          0  matched
          3  changed
          0  only in old
          0  only in new

        Changed records, by kind
          2 records: name changed case
            old line 3, new line 3
              name: "bo" -> "Bo"
          1 record of other kinds

        Changed records, by field
          3  name changed case
          and others

        """,
    }
  })
}

test "a key keeps two similar records from being paired" {
  with_versions(prints("a,b,c\n1,X,0\n1,y,0\n"), prints("a,b,c\n1,x,0\n2,y,0\n"), () => {
    expect run_command("{both} -f csv").stdout.contains("0  matched\n  2  changed\n")
    expect run_command("{both} -f csv -k a -k b").stdout.contains("0  changed\n  2  only in old")
    expect run_command("{both} -f csv -k b -t b=case").stdout.contains("1  matched (1 within")
    expect run_command("{both} -f csv -k a -t *=ignore").stdout.contains("0  changed\n  1  only in")
    expect run_command("{both} -f csv -k a -t a={each("1", "ignore")}").exit_code == 2
  })
}

test "a column has nothing below it" {
  with_versions(prints("id,a,a.b\n1,x,5\n"), prints("id,a,a.b\n1,y,6\n"), () => {
    result = run_command("{both} -f csv -t a=ignore")
    expect result.exit_code == 1 and result.stdout.contains("  1 record: a.b increased\n")
    expect run_command("{both} -f csv -k a -t a.b=ignore").exit_code == 1
  })
}

test "a column isn't taken for an object" {
  with_versions(prints("id,a.b\n1,5\n"), prints("id,a\n1,5\n"), () => {
    expect run_command("{both} -f csv").stdout.contains("  1 record: a added, a.b removed\n")
  })
}

test "a column whose name is empty or has = in it can have a rule" {
  was = prints(",name,x=1\n0,ann,yes\n1,bo,no\n2,cy,yes\n3,di,no\n")
  with_versions(was, prints(",name,x=1\n0,bo,NO\n1,cy,YES\n2,di,NO\n"), () => {
    expect run_command("{both} -f csv -t =ignore -t x=1=case") == CommandResult {
      exit_code: 1,
      stdout: """
        DIFFERENT

        old: 4 records, exited with 0
        new: 3 records, exited with 0

          3  matched (3 within tolerance)
          0  changed
          1  only in old
          0  only in new

        Only in old: 1 record
          line 2: 0,ann,yes

        """,
    }
  })
}

test "a rule covers the column with its very name, and no other" (
  column: List<NamePiece>,
  other: List<NamePiece>?,
) {
  (name, ruled) = (name_of(column), name_of(other else column))
  with_versions(prints("id,{name}\n1,x\n"), prints("id,{name}\n1,X\n"), () => {
    result = run_command("{both} -f csv -t '{ruled}={each("case", "ignore")}'")
    expect result.exit_code == Int(ruled != name)
    expect result.stdout.contains("Warning: no record has the field \"{ruled}\".")
      == (ruled != name)
  })
}

test "leaving out a row with an unclosed quote is the only difference" {
  rest = each("3,z\n4,w\n", "3,z\n4,\"w,1\"\n")
  with_versions(prints("a,b\n1,x\n2,\"y\n{rest}"), prints("a,b\n1,x\n{rest}"), () => {
    expect run_command("{both} -f csv").stdout
      .contains("  3  matched\n  0  changed\n  1  only in old\n  0  only in new\n")
  })
}

test "a malformed row on one side is shown as it was written" {
  was = prints("a,b\n1,x\n2,\"y\n3,z\n4,w\n")
  with_versions(was, prints("a,b\n1,x\n3,z\n4,w\n"), () => {
    expect run_command("{both} -f csv") == CommandResult {
      exit_code: 1,
      stdout: """
        DIFFERENT

        old: 4 records, exited with 0
        new: 3 records, exited with 0

          3  matched
          0  changed
          1  only in old
          0  only in new

        Only in old: 1 record
          line 3: 2,"y

        """,
    }
  })
}

test "* doesn't excuse a malformed row that may hold a stricter field" {
  // Without a well-formed row, "item" is never seen.
  (rest, code_if_excused) = each(("", 2), ("pin,2\n", 0))
  was = prints("item,stamp\n5\" nail,1\n{rest}")
  with_versions(was, prints("item,stamp\n5\" NAIL,1\n{rest}"), () => {
    loose = "{both} -f csv -t *={each("ignore", "case")}"
    expect run_command("{loose} -t item=exact").exit_code == 1
    expect run_command("{loose} -k item").exit_code == 1
    expect run_command("{loose} -t item=exact -t (unparsed)=case").exit_code == code_if_excused
    expect run_command(loose).exit_code == 0
  })
}

test "* doesn't excuse a stricter column whose name is in an odd header" {
  (format, header, old_row, new_row) =
    each(("csv", "id,size 5\"", "1,a", "7,a"), ("tsv", "\u{feff}id\tsize", "1\ta", "7\ta"))
  with_versions(prints("{header}\n{old_row}\n"), prints("{header}\n{new_row}\n"), () => {
    strict = each("-t id=exact", "-k id")
    expect run_command("{both} -f {format} -t *=ignore {strict}").exit_code == 1
  })
}

test "a malformed row isn't a good one, even under the header (unparsed)" {
  with_versions(prints("(unparsed)\n\"\"\"x\"\n"), prints("(unparsed)\n\"x\n"), () => {
    result = run_command("{both} -f csv {each("", "--any-order", "-t *=case", "-k (unparsed)")}")
    expect result.exit_code == 1 and result.stdout.starts_with("DIFFERENT\n")
  })
}

test "a malformed row never matches the good row that has its text, whatever the header" {
  (name, row) = (each(NamePiece.all).text, each(`"x`, `a"b`, `"a"b`))
  good_row = "\"{row.replace(`"`, `""`)}\""
  with_versions(prints("{name}\n{good_row}\n"), prints("{name}\n{row}\n"), () => {
    expect run_command("{both} -f csv {each("", "--any-order")}").exit_code == 1
  })
}
