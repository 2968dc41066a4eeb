// Finds and reads the billing code.
import io

pub data CodeFile {
  name: Text,  // As the command line led to it.
  full_path: Text,
  contents: List<u8>,
}

// The whole path, with dots, as in srv.billing.fees. Where imports start from isn't known, so they
// and the policy's names are matched against the end of it.
pub fn CodeFile.module_name(self) -> Text {
  path = @full_path.trim_prefix("/").trim_suffix(".py")
  path.replace(".", "-").replace("/", ".")
}

// Reads each file that's named, and the Python files in each folder. None is read twice.
pub fn read_all(paths: [Path]) -> List<CodeFile> {
  var files = List<CodeFile>(), seen = Set<Text>()
  for named in paths {
    for (path, full_path) in python_files(named) {
      if seen.has(full_path) { continue }

      seen.add(full_path)
      files.push(CodeFile {
        name: path.display().trim_prefix("./"),
        full_path,
        contents: io.read(path),
      })
    }
  }

  files
}

// Each comes with its whole path. A link in a folder keeps its own name, which Python imports it
// by.
fn python_files(path: Path) -> List<(Path, Text)> {
  real_path = io.real_path(path)
  if io.stat(path)?.kind != :folder { return [(path, real_path)] }

  io
    .walk(path, enter: below => not is_installed_or_hidden(below))
    .filter(entry => entry.name.ends_with(".py") and entry.stat.kind != :folder)
    .map(entry => (entry.path, "{real_path}/{entry.name}"))
}

fn is_installed_or_hidden(folder: Str) -> Bool {
  name = folder.cut_last('/').1 else folder
  name.starts_with(".") or name == "site-packages"
}
