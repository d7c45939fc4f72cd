// The one way in which the page gives a file.
import browser
import ./words/file_names { Format, is_safe_stem }

pub fn download(text: Str, stem: Str, format: Format) {
  proved require is_safe_stem(stem)

  Files.download(File([text], "{stem}{format.ending}"))
}
