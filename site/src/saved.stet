// Everything that the page keeps in the browser.
import json { Json }
import storage
import ./rules/diary { Diary, Entry }

pub data Settings { is_unhurried: Bool = false, is_muted: Bool = false }
pub Settings is Json

live settings_slot = storage.slot("settings", Settings {})
live diary_slot = storage.slot("diary", Diary())

pub live settings = @settings_slot.value
pub live diary = @diary_slot.value

pub fn write(entry: Entry) { @diary_slot.change(it => it.write(entry)) }

pub fn set_unhurried(is_on: Bool) { @settings_slot.change(it => it.is_unhurried = is_on) }

pub fn set_muted(is_on: Bool) { @settings_slot.change(it => it.is_muted = is_on) }
