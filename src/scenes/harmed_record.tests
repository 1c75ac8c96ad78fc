// A record that another program removes or changes during the run.
import io
import server/scenarios { main_host, read_file, set_disk_fault, start_command, wait, write_file }
import ./machine { write_script }
import ./samples {
  book_after_cedar, cedar_loop, cedar_report, record_header, slow_dogwood, with_brent,
}

const record_lost = "tearup: the record may have lost loops: record.csv: "

type Tampering = none_at_all | removed | renamed | replaced | cut | added_to | overwritten

// Does it to record.csv, at a place in the file that `spot` chooses.
fn tamper(how: Tampering, spot: u8) {
  main_host().run_function(() => {
    bytes = io.read("record.csv")
    at = Int(spot) * bytes.size / 256
    match how {
      :none_at_all => {}
      :removed => io.remove("record.csv")
      :renamed => io.rename("record.csv", "left.csv")
      :replaced => io.save("record.csv", bytes)
      :cut => io.open_to_write("record.csv").resize(at)
      :added_to => io.open_to_write("record.csv").add(bytes[at..])
      :overwritten => io.open_to_write("record.csv").write_at(at, "?")
    }
  })
}

test "a run whose record is removed after its last write says so, and keeps the rest"
    with scenarios {
  with_brent(() => {
    process = start_command("book.csv away.csv -q --record record.csv --remaining left.csv")
    wait(1s)
    main_host().run_function(() => io.remove("record.csv"))
    expect process.wait_for_exit(1m) == 3
    expect process.stderr() == "{record_lost}it was removed during the run\n"
    expect process.stdout() == "{cedar_report}\nLoops on record: 1 (1 new)\n"
    expect read_file("left.csv") == book_after_cedar
  })
}

test "a run exits with 0 only if its record is as it left it" (how: Tampering, spot: u8)
    with scenarios {
  with_brent(() => {
    // With an earlier loop on record, this run adds none.
    new_loops = each(0, 1)
    if new_loops == 0 { write_file("record.csv", record_header + cedar_loop) }
    process = start_command("book.csv away.csv -q --record record.csv --remaining left.csv")
    wait(1s)
    written = read_file("record.csv")
    tamper(how, spot)
    exit_code = process.wait_for_exit(1m)
    expect process.stdout() == "{cedar_report}\nLoops on record: 1 ({new_loops} new)\n"
    expect read_file("left.csv") == if how is :renamed { written } else { book_after_cedar }
    if how is :none_at_all {
      expect exit_code == 0 and process.stderr() == "" and read_file("record.csv") == written
    } else {
      expect exit_code == 3 and process.stderr().contains("record.csv: it was ")
    }
  })
}

test "harm to the record is noticed if a write follows, or the remaining book is being saved" (
  how: Tampering,
  spot: u8,
) with scenarios {
  with_brent(() => {
    write_script(slow_dogwood)
    process = start_command("book.csv firms.csv -q --record record.csv --remaining left.csv")
    wait(1s)
    if each(false, true) {
      // The second loop is synced by 3s, and then the remaining book takes two more syncs.
      set_disk_fault(:slow(1s))
      wait(2500ms)
    }

    tamper(how, spot)
    expect process.wait_for_exit(1m) == if how is :none_at_all { 0 } else { 3 }
  })
}
