// How many reviews a person owes. It's only advice for an editor, so no change depends on it.
import fields
import time { Date }
import ./review { Review }

pub data Load { owed: Size, overdue: Size }

pub Load is fields.Fields

pub fn Load.new(owed: [Review], today: Date) -> Load {
  Load { owed: owed.size, overdue: owed.count(it => it.standing(today) is :lapsed) }
}
