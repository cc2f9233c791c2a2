// Changes a site's pages behind the program's back.
import server/scenarios { read_file, remove_file, write_file }
import ./helpers { folder_of, page_file, remove_tree, text_of, version_file }

pub type Damage =
  | garbled
  | lost_page
  | lost_folder
  | one_version_back  // Only a parent that names the lost version can show this.
  | behind_a_kept_version
  | other_candidates

pub fn Damage.inflict(self, region: Str) {
  file = page_file(region)
  match self {
    :garbled => write_file(file, "\{")
    :lost_page => remove_file(file)
    :lost_folder => remove_tree(folder_of(region))
    :one_version_back => put_back(region, kept_count(region) - 1)
    :behind_a_kept_version => {
      write_file(version_file(region, kept_count(region)), text_of(file))
      put_back(region, 0)
    }
    :other_candidates => replace_in(file, `["Ada","Bo"]`, `["Bo","Ada"]`)
  }
}

// As if the region's page had been restored from a backup, and no other file had.
pub fn put_back(region: Str, version: Int) {
  write_file(page_file(region), text_of(version_file(region, version)))
}

pub fn replace_in(file: Str, from: Str, to: Str) {
  write_file(file, text_of(file).replace(from, to))
}

fn kept_count(region: Str) -> Int {
  var count = 0
  while read_file(version_file(region, count)) is not none { count += 1 }
  count
}
