// Starts, opens and saves whole diagrams.
import browser
import json
import unicode
import widgets/dialog
import widgets/toasts
import ../examples
import ../export/handout
import ../export/picture
import ../rules/diagram { Diagram, Unchecked }
import ./camera
import ./document
import ./draft
import ./highlights
import ./study

// A file of this size can have thousands of arrows, which stall the page for many seconds.
const max_file_bytes = 500_000

pub action open(next: Diagram, renamed: Int = 0) {
  skip if running

  if is_own_work(document.current) and not await confirm_replacing() { return }
  document.change(it => it = copy next)
  draft.abandon()
  highlights.clear()
  camera.show_all()
  study.show(if next.arrows.is_empty() { :build } else { :loops })
  if renamed > 0 {
    toasts.show(
      "{renamed.with_noun("name was", "names were")} changed, since each factor needs a name of its own."
    )
  }
}

fn is_own_work(diagram: Diagram) -> Bool {
  diagram != Diagram() and not examples.all().has(diagram)
}

fn confirm_replacing() -> Bool {
  await dialog.confirm(
    "Replace this diagram?",
    detail: "Undo brings it back until you leave this page. To keep it for longer, save it to a file first.",
    accept: "Replace",
  )
}

pub action open_file(file: File) {
  queue if running

  if Files.size(file) > max_file_bytes {
    return toasts.show("That file is too large to open.", kind: :error)
  }

  text = (await Files.read_text(file)) else ""
  if json.try_decode<Unchecked>(text) is some(saved) and saved.opened() is some(diagram) {
    open(diagram, renamed: saved.count_renamed(diagram))
  } else {
    toasts.show("That file isn't a diagram that this page can read.", kind: :error)
  }
}

pub fn save_file() {
  text = json.encode(document.current)
  download(text, "json")
  if text.size > max_file_bytes {
    toasts.show(
      "This file is over {max_file_bytes / 1000} KB, so it won't open here. Make the diagram smaller, and save it again.",
      kind: :warning,
      duration: 0s,
    )
  }
}

pub fn save_picture() {
  download(picture.draw(document.current, study.listed).xml(), "svg")
}

pub fn save_handout() {
  download(handout.write(document.current, study.all_loops, study.longest).text(), "html")
}

fn download(text: Str, extension: Str) {
  Files.download(File([text], "{file_stem(document.current.title)}.{extension}"))
}

fn file_stem(title: Str) -> Text {
  var letters = ""
  for letter in unicode.lower(title.first_bytes(100)).chars {
    letters.push_char(if letter is 'a'..='z' | '0'..='9' or letter >= 'À' { letter } else { ' ' })
  }

  if letters.is_blank() { "causal-loops" } else { letters.words().list().join("-") }
}

expect file_stem("Qualité / cost?") == "qualité-cost"
expect file_stem("?") == "causal-loops"
