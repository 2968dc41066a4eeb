// Which of the audited files an import means.
import ./policy { is_short_for, last_word }

pub type Modules {
  names: List<Text>,  // One for each file.
  files: Map<Text, Size>,
  importable: Map<Text, Set<Text>>,  // The modules and the folders above them, by their last word.
}

pub fn Modules.new(names: [Text]) -> Modules {
  var modules = Modules { names, files: Map(), importable: Map() }
  for file, name in names {
    modules.files[name] = file
    var path: Str = name
    while not path.is_empty() {
      modules.importable.get_or_insert(last_word(path), Set()).add(path)
      path = parent(path)
    }
  }

  modules
}

fn parent(name: Str) -> Str { name.trim_suffix(last_word(name)).trim_suffix(".") }

pub fn Modules.name(self, file: Size) -> Str { @names[file].trim_suffix(".__init__") }

pub fn Modules.file(self, name: Str) -> Size? {
  @files.get("{name}.__init__") else @files.get(name)
}

// Whether it's an audited module, or a folder that holds one.
pub fn Modules.has(self, name: Str) -> Bool {
  @importable.get(last_word(name)) is some(paths) and paths.has(name)
}

// The full names that an import in `file` may mean. Python's search path isn't known, so this takes
// the match in the nearest folder around the file that isn't a package. Failing that, it takes
// every match that could be on the path. With no match, it's a module outside the audit.
pub fn Modules.resolve(self, file: Size, level: Size, path: Str) -> List<Text> {
  importer = @names[file]
  var folder = parent(importer)
  if level > 0 {
    for _ in 1..level { folder = parent(folder) }
    return ["{folder}.{path}".trim_suffix(".")]
  }

  if path is "decimal" | "math" { return [path] }

  namesakes = @importable.get(last_word(path)) else return [path]
  matches = namesakes.keys().filter(name => {
    root = name.trim_suffix(path).trim_suffix(".")
    is_short_for(path, name) and (root == parent(importer) or not @is_package(root))
  })

  while not folder.is_empty() {
    nearest = "{folder}.{path}"
    if not @is_package(folder) and @has(nearest) {
      if @file(nearest) is not none { return [nearest] }

      // Python prefers a module or a package anywhere on its path to a plain folder. A folder that
      // holds its namesake is just the project's.
      files = matches.filter(name => @file(name) is not none)
      return if files.any(name => name.starts_with("{nearest}.")) {
        files
      } else {
        files + [nearest]
      }
    }

    folder = parent(folder)
  }

  if matches.is_empty() { [path] } else { matches }
}

fn Modules.is_package(self, folder: Str) -> Bool { @files.has("{folder}.__init__") }
