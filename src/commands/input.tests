// The names and volumes that a driver can enter.
import server/scenarios { CommandResult, run_command }
import ../main { add_pine, failure, ok, with_fleet, with_pine }

test "a bad value is refused" with scenarios {
  with_fleet(() => {
    add_pine()
    before = ok("fwd list")
    for option in [
      "--volume=-1", "--volume 1.2345", "--volume 1e99", "--volume x", "--species ''",
    ] {
      expect run_command("fwd edit R21 {option}").exit_code == 2
    }

    expect ok("fwd list") == before
  })
}

test "a name that's pasted with a no-break space doesn't make a second pile" with scenarios {
  with_fleet(() => {
    add_pine()
    expect run_command("fwd add 'R21\u{a0}' --location km4 --species pine --volume 50").exit_code
      == 2
  })
}

// Unicode has no whitespace above U+3000.
fn spaces() -> List<Char> {
  List
    .filled_by(0x3001, code => Char.of(u32(code)))
    .filter_map(char => char)
    .filter(char => char.is_space())
}

test "no text that a driver enters has any kind of space at an end" with scenarios {
  space = each(spaces())
  text = each("'{space}x'", "'x{space}'", "'{space}'")
  with_fleet(() => {
    add_pine()
    for command in [
      "fwd add {text} --location km9 --species oak --volume 7",
      "fwd add R22 --location {text} --species oak --volume 7",
      "fwd add R22 --location km9 --species {text} --volume 7",
      "fwd rename R21 {text}",
      "fwd edit R21 --location {text}",
      "fwd edit R21 --species {text}",
      "fwd resolve R21 --keep fwd:1 --location {text}",
      "fwd resolve R21 --keep fwd:1 --species {text}",
    ] {
      expect run_command(command).exit_code == 2
    }
  })
}

test "no machine's name has any kind of space in it" with scenarios {
  space = each(spaces())
  with_fleet(() => {
    add_pine()
    expect run_command("new init fwd --fleet 'fwd,saw,truck{space}d'").exit_code == 2

    // Around a comma it's left out, so this is the same fleet as the others'.
    _ = ok("new init fwd --fleet 'fwd,{space}saw{space},truck'")
    _ = ok("new sync saw")
  })
}

const volume_commands: List<Text> = [
  "fwd add R21 --location km9 --species birch",
  "fwd edit R21",
  "fwd stack R21",
  "fwd haul R21",
  "fwd resolve R21 --keep fwd:1",
]

const too_large =
  failure(2, "--volume: is too large, and can be at most 9223372036854775.807 (see --help)")

const not_a_volume =
  failure(2, "--volume has to be a number with at most 3 decimal places (see --help)")

test "a volume that's too large is refused as that" with scenarios {
  with_fleet(() => {
    for command in volume_commands {
      for volume in ["9223372036854775.808", "999999999999999999999", "+1E16", "1e9999"] {
        expect run_command("{command} --volume {volume}") == too_large
      }

      for volume in ["1.2345", "9223372036854775.8061", "99999999999999999999x", "inf", ".", "''"] {
        expect run_command("{command} --volume {volume}") == not_a_volume
      }

      expect run_command("{command} --volume=-1e20") == run_command("{command} --volume=-1")
    }

    expect ok("{volume_commands[0]} --volume 9223372036854775.807") == "added R21\n"
  })
}

test "a volume that's too small is refused by its own command's limit" with scenarios {
  with_pine(() => {
    expect run_command("fwd edit R21 --volume=-1")
      == failure(2, "--volume: can't be negative (see --help)")
    for option in ["--volume=-1", "--volume 0", "--volume=-1e20"] {
      expect run_command("fwd haul R21 {option}")
        == failure(2, "--volume: has to be above zero (see --help)")
    }

    expect run_command("fwd edit R21 --volume 99999999999999999.1234") == too_large
    expect ok("fwd haul R21 --volume 1.5e1") == "hauled 15 from R21, now 85\n"
  })
}

type Power = Int where 0 <= it <= 6

// The volume is near the largest, times a power of ten, and is written with any exponent.
test "a volume is only refused for what's wrong with it" (
  offset: i8,
  zeros: Power,
  places: Power,
  exponent: Power,
) with scenarios {
  largest = i128(Int.max_value())
  digits = "{largest + offset}" + "0".repeat(zeros)
  point = digits.size - places - exponent
  volume = "0{digits[..point]}.{digits[point..]}e{exponent}"

  millionths = (largest + offset) * Int(10).pow(zeros + 6 - places)
  expected = if millionths > largest * 1000 {
    too_large
  } else if millionths % 1000 != 0 {
    not_a_volume
  } else {
    CommandResult { stdout: "added R21\n" }
  }

  with_fleet(() => {
    expect run_command("{volume_commands[0]} --volume {volume}") == expected
  })
}
