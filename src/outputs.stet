// Reads a build's outputs from the disk.
import file_details
import io
import ./findings { Findings }

// Searches a file, or everything below a folder. It fails if `path` itself can't be read. Anything
// below it that can't be read is recorded as a gap.
pub fn search(edit findings: Findings, path: Path, name: Str) {
  if io.stat(path) is some(stat) and stat.kind is :folder {
    search_folder(edit findings, path, name.trim_end_chars("/"))
  } else {
    findings.search(name, io.read(path))
  }
}

// This doesn't use io.walk, which gives up on a whole folder if one entry can't be looked up.
fn search_folder(edit findings: Findings, folder: Path, folder_name: Str) {
  for entry in io.list_names(folder) {
    name = "{folder_name}/{entry}"
    search_entry(edit findings, "{folder}/{entry}", name) catch e {
      findings.add_gap(name, "{e.reason}")
    }
  }
}

fn search_entry(edit findings: Findings, path: Path, name: Str) fails io.Error {
  metadata = file_details.metadata(path, follow: false) else fail io.error(path, :missing)
  match metadata.kind {
    :file | :unknown => findings.search(name, io.read(path))
    :folder => search_folder(edit findings, path, name)
    // What a link leads to may not be an output, but the link's own text can be a leak.
    :link => findings.search_link(name, file_details.link_target(path))
    :pipe | :socket | :char_device | :block_device => {}
  }
}
