// The files that a run of the watcher is told to leave alone.
import glob

// Whether one of the patterns matches the whole of the file's name, without its folders.
pub fn matches(patterns: [Text], file: Str) -> Bool {
  patterns.any(pattern => {
    // Of the library's special characters, only `*` is special here.
    escaped = pattern.replace(`\`, `\\`).replace("?", `\?`)
    glob.matches_wildcard(escaped, file.cut_last('/').1 else file)
  })
}
