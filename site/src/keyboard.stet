// Lets the shortcuts work on a layout that has no Latin letters.
import browser

// In some scripts, a vowel is a mark. The browser has these tables, so the page needn't carry them.
const other_scripts_letter = `^(?![\p{sc=Latin}\p{sc=Common}\p{sc=Inherited}])[\p{L}\p{M}]`

// A key that types a letter of another script counts as the one in its place on a US keyboard.
pub fn in_latin(press: KeyEvent) -> KeyEvent {
  letter = press.code.strip_prefix("Key") else return press
  if not RegExp(other_scripts_letter, "u").test(press.key) { return press }
  KeyEvent { ..press, key: letter.lower_ascii() }
}
