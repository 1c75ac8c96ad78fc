// Files that a run mustn't write over: its inputs, its other output and any record.
import file_details
import server/scenarios {
  CommandResult, main_host, read_file, run_command, set_disk_fault, start_command, wait, write_file,
}
import ./machine { all_files, refusal, report_on, with_willing_firms, write_book }
import ./samples {
  both_loops, cedar_loop, cedar_report, record_as_of_yesterday, record_header, record_of_t2,
  small_book, small_report, with_brent,
}

// Ways to write a column's name that a record's reader accepts.
table Spelling | before: Str | after: Str {
  plain        | ""          | ""
  spaced       | " \t"       | "\u{a0}"
  quoted       | " \""       | "\" "
  broken       | "\"\n"      | "\r\n\""
}

fn refusal_to_replace(path: Str) -> CommandResult {
  refusal("{path}: it's a record, which --remaining never replaces")
}

test "an output can't be the book or the script, by whatever path" with scenarios {
  with_brent(() => {
    option = each("--record", "--remaining")
    (target, role) = each<(Path, Text)>(("book.csv", "the book"), ("firms.csv", "the script"))
    input = "{target}"
    main_host().run_function(() => {
      file_details.make_symlink(target, "soft")
      file_details.make_hard_link(target, "hard")
    })

    before = read_file(input)
    for path in ["{input}", "./{input}", "/here/{input}", "soft", "hard"] {
      expect run_command("book.csv firms.csv {option} {path}")
        == refusal("{path}: {option} names {role}")
    }

    expect read_file(input) == before
  })
}

test "a refused run changes no file" with scenarios {
  with_brent(() => {
    cut_off = both_loops.trim_suffix("Z\n")
    write_file("cut.csv", cut_off)
    write_file("wrong.csv", record_header + cedar_loop.replace("80,20", "80,30"))
    main_host().run_function(() => file_details.make_symlink("new.csv", "soon"))
    main_host().edit_disk(disk => disk.ignores_case = true)
    before = all_files()
    (arguments, message) = each<(Text, Text)>(
      (
        "firms.csv --record wrong.csv --remaining left.csv",
        "wrong.csv: line 4: loop 1 takes 60 from its first contract, but 50 from T3",
      ),
      (
        "firms.csv --record away.csv",
        "away.csv: line 1: a record begins with {record_header.trim()}",
      ),
      ("firms.csv --record missing/new.csv", "missing/new.csv: no such file or folder"),
      ("book.csv --record new.csv", "book.csv: line 1: the column firm is missing"),
      ("book.csv --record cut.csv", "book.csv: line 1: the column firm is missing"),
      (
        "firms.csv --record cut.csv --remaining ./cut.csv",
        "./cut.csv: --remaining names the record",
      ),
      (
        "firms.csv --record new.csv --remaining ./new.csv",
        "./new.csv: --remaining names the record",
      ),
      ("firms.csv --record new.csv --remaining soon", "soon: --remaining names the record"),
      ("firms.csv --record soon --remaining new.csv", "new.csv: --remaining names the record"),
      ("firms.csv --record new.csv --remaining NEW.csv", "NEW.csv: --remaining names the record"),
    )

    expect run_command("book.csv {arguments}") == refusal(message)
    expect all_files() == before
  })
}

test "--remaining is refused if it names a record, which still works afterward" with scenarios {
  with_willing_firms(() => {
    write_book(small_book)
    write_file("record.csv", record_of_t2)
    expect run_command("book.csv firms.csv --remaining record.csv")
      == refusal_to_replace("record.csv")
    expect run_command("book.csv firms.csv --record record.csv")
      == CommandResult { stdout: "{small_report}\nLoops on record: 1 (0 new)\n" }
  })
}

test "--remaining is refused if it names another book's record, and no record is begun"
    with scenarios {
  with_brent(() => {
    write_file(
      "old.csv",
      "Loop, ID, Seller, Buyer, Before, After, Submitted\r\n"
        + "1,U1,Elm,Fir,5,0,2027-01-08T14:03:59Z\r\n1,U2,Fir,Elm,5,0,2027-01-08T14:03:59Z\r\n",
    )
    before = all_files()
    expect run_command("book.csv firms.csv --record new.csv --remaining old.csv")
      == refusal_to_replace("old.csv")
    expect all_files() == before
  })
}

test "--remaining replaces a file that only resembles a record" with scenarios {
  with_willing_firms(() => {
    write_file(
      "left.csv",
      each(
        "loop,id,seller,buyer,before,after,submitted,units\nx,U1,Elm,Fir,x,x,x,5\n",
        "id,loop,seller,buyer,before,after,submitted\n",
        "loop,id,seller\n",
        "notes\n{record_header}",
        "",
      ),
    )
    expect report_on(small_book, "--remaining left.csv") == small_report
    expect read_file("left.csv") == "id,seller,buyer,units,product\nT1,Alder,Birch,40,Brent\n"
  })
}

test "whatever --record accepts as a header, --remaining leaves alone" (
  spellings: [(Spelling, Bool); 7],
  choices: [u8; 3],
) with scenarios {
  with_brent(() => {
    var names = List<Text>()
    for at, name in record_header.trim().split(',').list() {
      (spelling, is_upper) = spellings[at]
      names.push(
        spelling.before + (if is_upper { name.upper_ascii() } else { name }) + spelling.after
      )
    }

    start = ["", "\u{feff}", "\r\n\n", "\n".repeat(70_000)][choices[0] % 4]
    header = start + names.join(",")
    write_file("record.csv", "{header}\n")
    expect run_command("book.csv firms.csv --record record.csv").exit_code == 0

    // Only the first row counts, since a record with damaged rows can still be mended by hand.
    end = ["", "\r", "\u{0}\u{0}", "\n", "\r\n{cedar_loop}", "\n1,T1,Al"][choices[1] % 6]
    damages: List<List<u8>> = [['\n', 0xff], ['\n', '"'], ['\n', 0, ',']]
    write_file("record.csv", concat([header, damages.get(choices[2] % 6) else end.bytes]))
    main_host().run_function(() => file_details.make_symlink("record.csv", "soft"))
    before = all_files()
    for path in ["record.csv", "soft"] {
      expect run_command("book.csv firms.csv --remaining {path}") == refusal_to_replace(path)
    }

    expect all_files() == before
  })
}

test "--remaining leaves a record that another run is using" with scenarios {
  with_brent(() => {
    first = start_command("book.csv away.csv -q --record record.csv")
    wait(1s)
    expect run_command("book.csv firms.csv --remaining record.csv")
      == refusal_to_replace("record.csv")
    expect first.wait_for_exit(1m) == 0 and record_as_of_yesterday() == record_header + cedar_loop
  })
}

test "--remaining leaves a file that becomes a record during the run" with scenarios {
  with_brent(() => {
    if each(false, true) { write_file("record.csv", "") }
    first = start_command("book.csv away.csv -q --remaining record.csv")
    wait(1s)
    expect run_command("book.csv firms.csv --record record.csv").exit_code == 0
    expect first.wait_for_exit(1m) == 3 and first.stdout() == cedar_report
    expect first.stderr()
      == "tearup: the remaining book couldn't be saved: record.csv: it has become a record\n"
    expect record_as_of_yesterday() == both_loops
  })
}

test "whenever a record is begun, it isn't replaced by a book that's being saved" with scenarios {
  with_brent(() => {
    set_disk_fault(:slow(1s))
    first = start_command("book.csv firms.csv -q --remaining record.csv")
    wait(250ms * each(0..12))
    second = run_command("book.csv firms.csv --record record.csv")
    codes = (first.wait_for_exit(1m), second.exit_code)

    // Either the book got there first and isn't taken for a record, or the record stays.
    expect codes == (0, 2) or (codes is (some(2 | 3), 0) and record_as_of_yesterday() == both_loops)
  })
}
