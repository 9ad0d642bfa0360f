// Starting a case, and saving or opening one as a file.
import browser
import widgets/toasts
import ./case_file
import ./consent
import ./desk
import ./navigate
import ./rules/case { Case }

pub fn download(text: Str, extension: Str) {
  Files.download(File([text], "{case_file.base_name(desk.case)}.{extension}"))
}

pub fn save() { download(case_file.write(desk.case), "json") }

pub action start(case: Case) {
  skip if running

  await replace_case(case)
}

pub action open(file: File) {
  skip if running

  if await Files.read_text(file) is some(text) and case_file.read(text) is some(case) {
    await replace_case(case)
  } else {
    toasts.show("That isn't a case file from this page, so nothing was changed.", kind: :error)
  }
}

fn replace_case(case: Case) {
  has_work = not desk.case.items.is_empty() and not desk.is_example and desk.case != case
  detail =
    "This browser keeps one case at a time. To come back to this one, save it as a file first."
  if has_work and not await consent.to_remove("Replace the open case?", "Replace", detail: detail) {
    return
  }

  desk.change(open_case => open_case = case)
  navigate.to_start()
}
