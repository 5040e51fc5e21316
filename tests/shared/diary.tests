// A list that the tasks or cores of a test add to, through a port.

pub data Diary<Entry: Copy + Owned> { entries: List<Entry> = [] }

pub fn Diary.add(edit self, take entry: Entry) { @entries.push(entry) }

pub fn Diary.add_all(edit self, entries: [Entry]) { @entries.extend(entries) }

pub fn Diary.all(self) -> List<Entry> { @entries }
