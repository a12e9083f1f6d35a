// The stored data, and the rules that every change to it has to pass.
import server/saved_state { Tx }
import server/store
import ./content { Change, Title }

// `editor` and `authors` are members' ids.
pub data Course { title: Title, editor: Text, authors: List<Text> = [] }

// Whether that member may read and write the course's drafts.
pub fn Course.has_writer(self, member: Str) -> Bool { @editor == member or @authors.has(member) }

pub data CourseIndexes { editor: store.Index<Text> }

pub CourseIndexes is store.Indexes<Text, Course> {
  fn add_keys(edit self, _id: Text, course: Course) { @editor.add(course.editor) }
}

// `size` is the change's, kept so that a quota doesn't have to measure every draft again.
pub data Draft { change: Change, size: Size }

pub type State {
  pub courses: store.Table<Text, Course, store.InMemory, CourseIndexes> = store.Table(),
  pub drafts: store.Table<(Text, Text), Draft> = store.Table(),  // by course and id
}

pub State is store.Tables

pub const database = saved_state.Database<State>.new()

pub State is saved_state.Stored {
  keeps_members = true

  fn rules(before: State, after: State, edit tx: Tx) {
    // A new table won't compile until it's listed here.
    State { courses, drafts } = after

    by_editor = courses.all_old_rows(before.courses, course => course.editor == tx.user_id)
      and courses.all_new_values(before.courses, course => course.editor, id => id == tx.user_id)
    tx.guard_rule("only its editor changes a course", by_editor)

    by_writer = drafts.all_changes(before.drafts, ((course, _), _, _) => {
      before.courses.get(course) is some(found) and found.has_writer(tx.user_id)
    })

    tx.guard_rule("only a course's editor and authors change its drafts", by_writer)
  }
}
