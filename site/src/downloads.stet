// Gives the person a file for their spreadsheet.
import browser

// Without the byte order mark, Excel doesn't read the file as UTF-8.
pub fn download_csv(name: Str, sheet: Str) {
  Files.download(File(["\u{feff}{sheet}"], "{name}.csv"))
}
