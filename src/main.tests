// Starting the server. The tests of what it does once it runs are in scenes/, by subject.
import server/scenarios
import ./scenes/helpers { buyers_setting, send, sign_in_buyer, with_server }

with scenarios

// Starts the server on a folder that doesn't exist. Returns its standard error if it refuses these
// settings, and none if it starts. `listed` is the value of INSTRUMENTS.
fn refusal_of(listed: Str = "east:token-of-instrument-east", reference: Str = "16.00") -> Text? {
  var refusal: Text? = none
  settings = [buyers_setting(), "INSTRUMENTS={listed}"]
  scenarios.run(main, autostart: false, settings: settings, () => {
    server = scenarios.start_command("--listen 127.0.0.1:8090 --reference {reference} --data lots")
    if server.wait_for_exit(5s) is some(code) {
      expect code == 2
      expect scenarios.main_host()
        .edit_disk(disk => disk.files.is_empty() and not disk.folders.has("lots"))
      refusal = server.stderr()
    } else {
      sign_in_buyer("buyer")
    }
  })

  refusal
}

test "the server starts only with a reference from 5 to 30" {
  for reference in ["4.99", "30.01"] { expect refusal_of(reference: reference) is not none }
  for reference in ["5", "30"] { expect refusal_of(reference: reference) is none }
}

test "a second server on the same data exits with code 3, and the first goes on answering" {
  with_server(() => {
    second = scenarios.start_command("--listen 127.0.0.1:8091 --reference 16.00")
    expect second.wait_for_exit(60s) == 3
    expect send("buyer", "OPEN bat 1") == "OK draw=1"
  })
}

test "the server won't start with two instruments of one name, and shows it but no token" {
  expect refusal_of("east:first-secret-token,west:second-secret-token") is none
  expect refusal_of("east:first-secret-token,east:second-secret-token") is some(told)
    and told.contains("east")
    and not told.contains("secret")
}

table Device | label: Str {
  plain      | "east"
  longer     | "east-2"
  capital    | "East"
  mongolian  | "зүүн"
}

type Devices = List<Device> where 1 <= it.size <= 5

// The setting can be pairs or JSON, and a token can have a colon in it, or in JSON a comma.
test "however instruments are listed, the server starts just if each has a name of its own" (
  devices: Devices,
  is_json: Bool,
) {
  names = devices.map(device => device.label)
  listed = if is_json {
    members = List.filled_by(names.size, i => "\"long-secret-{i},east:x\": \"{names[i]}\"")
    " \{{members.join(", ")}}"
  } else {
    List.filled_by(names.size, i => "{names[i]}:long-secret-{i}:east").join(",")
  }

  repeated = names.filter(name => names.count(other => other == name) > 1)
  if refusal_of(listed) is some(told) {
    expect repeated.any(name => told.contains(name)) and not told.contains("secret")
  } else {
    expect repeated.is_empty()
  }
}
