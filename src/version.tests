// Fails after any edit to the code that finds secrets, until you've done one of two things:
// - If the edit could change which secrets any file has, set `detect.version` to the new hash.
//   Every stored file is then scanned again for each copy. In doubt, do this.
// - If it only rearranges the code, put the new hash in `version_of`, in place of the last one.
import fnv
import ./detect

// The code with the hash on the left finds the same secrets as the version on the right did.
table version_of(hash: Int) -> Int {
  803967125 => 1803068261
  else      => hash
}

const detect_source: Str = embed "detect.stet"
const readable_source: Str = embed "readable.stet"
const scan_folder: [(Str, Str)] = embed "scan/"

// These have no say in which secrets a file has. Any other module in scan/ is taken to.
const other_modules: List<Text> = [
  "emails.stet", "lexicon.stet", "networks.stet", "respelled.stet", "terms.stet",
]

fn finds_secrets(path: Str) -> Bool {
  path.ends_with(".stet") and not path.starts_with("proofs/") and not other_modules.has(path)
}

fn code_of(source: Str) -> Text {
  lines = source.lines().map(line => line.trim())
  lines.filter(it => not it.starts_with("//") and not it.starts_with("pub const version ")).join("")
}

// No set of examples would notice every new kind of secret, so this looks at the code itself.
test "the scanners' code is that of detect.version, or is recorded as finding the same secrets" {
  scanners = scan_folder.filter(it => finds_secrets(it.0)).map(it => code_of(it.1))
  code = code_of(detect_source) + code_of(readable_source) + scanners.join("")
  expect detect.version == version_of(Int(fnv.hash_32(code)))
}
