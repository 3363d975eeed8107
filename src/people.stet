// The three families, and the relatives whom they send to stand in line.

pub table Family | surname: Str {
  you            | "Lemmon"
  crabb          | "Crabb"
  pruitt         | "Pruitt"
}

pub table Relative | family: Family | title: Str {
  gran             | :you           | "GRAN"
  uncle            | :you           | "UNCLE"
  kid              | :you           | "KID"
  bea              | :crabb         | "Bea Crabb"
  otto             | :crabb         | "Otto Crabb"
  zed              | :crabb         | "Zed Crabb"
  ada              | :pruitt        | "Ada Pruitt"
  hal              | :pruitt        | "Hal Pruitt"
  viv              | :pruitt        | "Viv Pruitt"
}

pub const family_count = Family.all.size
pub const relative_count = Relative.all.size
pub const rivals: [Family] = [:crabb, :pruitt]

pub fn Family.relatives(self) -> List<Relative> {
  Relative.all.filter(relative => relative.family == self)
}

expect Family.all.all(family => family.relatives().size == 3)
