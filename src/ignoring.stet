// The files that a run of the watcher is told to leave alone.
import glob
import json { Json }
import ./tree

// The patterns of a run, which has to account for all that has changed since `since`.
pub data Ignoring { patterns: List<Text>, since: Moment }
pub Ignoring is Json

pub fn is_pattern(text: Str) -> Bool { not text.is_empty() and not text.has('/') }

// Whether one of the patterns matches the whole of the file's name, without its folders.
pub fn matches(patterns: [Text], file: Str) -> Bool {
  patterns.any(pattern => {
    // Of the library's special characters, only `*` is special here.
    escaped = pattern.replace(`\`, `\\`).replace("?", `\?`)
    glob.matches_wildcard(escaped, tree.base_name(file))
  })
}
