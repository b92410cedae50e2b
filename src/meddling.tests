// These tests change the output folder behind the real main's back, on a simulated machine.
import server/scenarios { read_file_bytes, run_command, write_file }
import ./telling { expect_refused, expect_told, ids_on, one_van, rehearsal, with_homes }

fn with_one_box(scene: fn()) {
  rows = "101,Ann,12 Elm St,,,,,\n102,Bea,4 Mill Ln,,,,,\n"
  with_homes(one_van.replace(`"boxes": 2`, `"boxes": 1`), rows, "", scene)
}

fn saved_progress() -> List<u8> {
  read_file_bytes("out/progress.bin") else panic("it was saved")
}

test "an older progress.bin doesn't give Bea's box to Ann" with scenarios {
  with_one_box(() => {
    expect_told("{rehearsal} --client 101 --food 2", "Ann: 1 day short")
    older = saved_progress()
    expect_told("{rehearsal} --client 102 --food 0", "Bea: 3 days short")
    expect run_command(rehearsal).exit_code == 0

    write_file("out/progress.bin", older)
    expect_refused(rehearsal, "deliveries-1.csv")
    expect ids_on("deliveries-1") == ["102"]
  })
}

test "a van's list that the progress doesn't know of stops a run and news" with scenarios {
  with_one_box(() => {
    expect_told("in out --rehearse 10 --client 101 --food 2", "Ann: 1 day short")
    write_file(
      "out/deliveries-1.csv",
      "id,name,address,phone,language,days_short,boxes,van,leaves\n102,Bea,4 Mill Ln,,,3,1,Van,13:00\n",
    )
    expect_refused("in out --rehearse 10", "deliveries-1.csv")
    expect_refused("in out --rehearse 10 --client 101 --food 0", "deliveries-1.csv")
  })
}
