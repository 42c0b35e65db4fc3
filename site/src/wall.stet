// The wall, as the browser stores it. Each tablet is a file of its own, under a key that no other
// tab will choose, so tabs can't overwrite each other. The keys sort in the order of firing, which
// is how a tablet that can't be read keeps its place.
import uuid
import ./rules/fired { Fired }

pub const capacity = 12
pub const prefix = "wall/"

// The newest comes first. It's none if the browser refuses to look.
pub fn keys() -> List<Text>? {
  files = try await Storage.files(prefix)
  files.map(((key, _)) => key).reversed()
}

// It's newer than all of `others`, even if the clock has been set back.
pub fn new_key(others: [Text]) -> Text {
  newest = others.filter_map(key => uuid.parse(try key.strip_prefix(prefix))).first()
  "{prefix}{uuid.v7_after(newest, Clock.now(), Random.bytes(16))}"
}

// Returns whether it was stored.
pub fn hang(key: Str, tablet: Fired) -> Bool {
  claim before Storage.set_file(written, contents) { written == key and contents is not none }

  file = Files.from_bytes("tablet", "application/octet-stream", tablet.to_bytes())
  await Storage.set_file(key, file)
}

// It's none if the tablet is broken, or has been taken down.
pub fn load(key: Str) -> Fired? {
  :found(file) = await Storage.get_file(key) else return none
  Fired.from_bytes(try await Files.read_bytes(file))
}

pub fn holds(key: Str) -> Bool { await load(key) is not none }

// Returns whether it has gone.
pub fn take_down(key: Str) -> Bool {
  claim before Storage.set_file(removed, _) { removed == key }

  await Storage.set_file(key, none)
}
