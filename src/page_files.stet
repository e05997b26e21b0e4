// The files that are saved for one page of a batch: their names and their contents.
import parallel
import ./batch { Batch }
import ./pages { Page }
import ./walkthrough { Walkthrough }
import ./wording

pub data File { name: Text, contents: Text }

// `aids` has the page of keys, and then any map and steps.
pub data PageFiles { puzzles: File, aids: List<File> }

pub fn PageFiles.new(batch: Batch, page: Page, has_hints: Bool) -> PageFiles {
  stem = name_stem(batch, page.number)
  puzzles = File { name: "{stem}-puzzles.svg", contents: page.puzzles_svg() }
  var aids: List<File> = [File { name: "{stem}-keys.svg", contents: page.keys_svg() }]
  if has_hints {
    walkthroughs = parallel.map(page.puzzles, puzzle => Walkthrough(puzzle))
    map = page.hints_svg(walkthroughs.map(walkthrough => walkthrough.step_numbers()))
    aids.push(File { name: "{stem}-hints.svg", contents: map })
    steps = wording.steps_text(page.first_number, walkthroughs)
    aids.push(File { name: "{stem}-steps.txt", contents: steps })
  }

  PageFiles { puzzles, aids }
}

// A name has all that decides a page's contents. So batches can share a folder, and one never
// replaces another's puzzles or keys.
fn name_stem(batch: Batch, page: Int) -> Text {
  level = batch.level?.name else "mixed"
  share = if batch.share is some(percent) { "-numbers{percent}" } else { "" }
  options = "{batch.grid.name}-{batch.size}-{level}{share}-count{batch.count}-seed{batch.seed}"
  "{options}-page{page.zero_pad(3)}"
}
