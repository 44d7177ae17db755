// Everything that the page keeps in the browser.
import storage
import ./rules/diary { Diary, Entry }

live diary_slot = storage.slot("diary", Diary())

pub live diary = @diary_slot.value

pub fn write(entry: Entry) { @diary_slot.change(it => it.write(entry)) }
