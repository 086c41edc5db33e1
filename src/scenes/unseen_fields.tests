// Rules and keys for a field that no record has.
import server/scenarios { CommandResult, run_command }
import ../main { both, prints, with_versions }

with scenarios

test "a misspelled name doesn't let * excuse the field that was meant" {
  (price, exit_code, headline, remark) = each(
    (3, 2, "INCONCLUSIVE: a named field was never seen", " (1 within tolerance)"),
    (2, 0, "EQUIVALENT", ""),
  )
  with_versions(prints("id,price\n1,2\n"), prints("id,price\n1,{price}\n"), () => {
    expect run_command("{both} -f csv -t *=ignore -t pirce=exact") == CommandResult {
      exit_code,
      stdout: """
        {headline}

        old: 1 record, exited with 0
        new: 1 record, exited with 0

          1  matched{remark}
          0  changed
          0  only in old
          0  only in new

        Warning: no record has the field "pirce".

        """,
    }
  })
}

test "a misspelled name doesn't let * excuse a difference in the headers alone" {
  (was, now) = each(("id,price\n1,2\n", "price,id\n2,1\n"), ("id,price\n", "id\n"))
  with_versions(prints(was), prints(now), () => {
    expect run_command("{both} -f csv -t *=ignore -t id=exact -t price=exact").exit_code == 1
    expect run_command("{both} -f csv -t *=ignore -t id=exact -t pirce=exact").exit_code == 2
    expect run_command("{both} -f csv -t *=ignore -t price=ignore -t typo=exact").exit_code == 0
  })
}

test "an unseen field leaves every other run its verdict" {
  (options, exit_code) = each(
    ("-t *=ignore -k di", 2),
    ("-t *=exact -t price=1 -t typo=case", 2),
    ("-t price=1 -t typo=case", 0),
    ("-t *=ignore -t id=exact", 0),
    ("-t *=case -t typo=exact", 1),
  )
  has_failed = each(false, true)
  with_versions(prints("id,price\n1,2\n"), prints("id,price\n1,3\n", Int(has_failed)), () => {
    expect run_command("{both} -f csv {options}").exit_code
      == if has_failed { 3 } else { exit_code }
  })
}

test "a field that only one version has was seen" {
  with_versions(prints("id\n1\n"), prints("id,note\n1,x\n"), () => {
    versions = each(both, "--old now --new was")
    expect run_command("{versions} -f csv -t *=case -t note=ignore").exit_code == 0
  })
}
