// When a payment that nearly matches isn't enough to cancel a ticket.
import server/scenarios { run_command, write_file }
import ../main { with_command }
import ./cases { citations_header, sightings_header }

test "a sighting or another citation keeps a near match from being borrowed" with scenarios {
  with_command(() => {
    near = citations_header + "C1,ABC132,101,2027-01-07 09:30,NOPAY\n"
    write_file("near.csv", near)
    write_file("both.csv", near + "C2,ABC123,101,2027-01-07 09:40,HYDRANT\n")
    write_file("seen.csv", sightings_header + "abc 123,101,2027-01-07 09:40\n")
    expect run_command("--rules rules.json near.csv meters.csv").stdout
      .starts_with("C1: cancel (mistyped_plate)")
    for files in ["both.csv", "--sightings seen.csv near.csv"] {
      expect run_command("--rules rules.json {files} meters.csv").stdout
        .starts_with("C1: uphold (other_cars_payment)")
    }
  })
}

test "every file of sightings counts" with scenarios {
  with_command(() => {
    write_file("near.csv", citations_header + "C1,ABC132,101,2027-01-07 09:30,NOPAY\n")
    write_file("seen.csv", sightings_header + "ABC123,101,2027-01-07 09:40\n")
    write_file("other.csv", sightings_header + "XYZ789,101,2027-01-07 09:40\n")
    for files in ["seen.csv --sightings other.csv", "other.csv --sightings seen.csv"] {
      expect run_command("--rules rules.json --sightings {files} near.csv meters.csv").stdout
        .starts_with("C1: uphold (other_cars_payment)")
    }
  })
}
