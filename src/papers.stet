// The papers that lead to a lemonade stand, and the folder in which a family keeps them.
import ./clock { Hour }
import ./windows { Window }

// `lifetime` is in office hours from the stamp. The permit's never matters, since it ends the
// game. Each paper is listed after those that it needs.
pub table Paper | title: Str              | window: Window | fee: Int | lifetime: Int {
  photo         | "Passport Photo"        | :photos        | 2        | 6
  address       | "Proof of Address"      | :records       | 2        | 12
  recipe        | "Recipe Disclosure"     | :health        | 2        | 10
  id            | "Vendor ID"             | :photos        | 3        | 14
  sidewalk      | "Sidewalk Easement"     | :zoning        | 4        | 12
  tax           | "Tax Number"            | :records       | 2        | 8
  sign          | "Sign Approval"         | :permits       | 3        | 6
  lemons        | "Lemon Inspection"      | :health        | 3        | 5
  permit        | "Lemonade Stand Permit" | :permits       | 5        | 40
}

pub const paper_count = Paper.all.size

// The papers that the clerk has to see. They're shown, and not handed over.
pub table needs(paper: Paper) -> [Paper] {
  :photo or :address or :recipe => []
  :id                           => [:photo, :address]
  :sidewalk                     => [:address]
  :tax                          => [:id]
  :sign                         => [:id, :sidewalk]
  :lemons                       => [:id, :recipe]
  :permit                       => [:tax, :sign, :lemons]
}

// The first hour at which a paper with this stamp is no longer accepted.
pub fn Paper.expiry(self, stamped: Hour) -> Hour { stamped + @lifetime }

// When the newest copy of each paper was stamped.
pub data Folder { stamps: [Hour?; paper_count] = [none; paper_count] }

pub fn Folder.stamp(edit self, paper: Paper, hour: Hour) { @stamps[Int(paper)] = hour }

pub fn Folder.expiry(self, paper: Paper) -> Hour? { paper.expiry(try @stamps[Int(paper)]) }

pub fn Folder.is_valid(self, paper: Paper, hour: Hour) -> Bool {
  @stamps[Int(paper)] is some(stamped) and stamped <= hour < paper.expiry(stamped)
}

pub fn Folder.is_due_after(self, paper: Paper, hour: Hour) -> Bool {
  @stamps[Int(paper)] is some(stamped) and stamped > hour
}

// The first paper that an application for `paper` needs, and that's missing or expired.
pub fn Folder.first_lacking(self, paper: Paper, hour: Hour) -> Paper? {
  needs(paper).first_where(need => not @is_valid(need, hour))
}

test "a paper is valid from its stamp until just before its expiry" {
  var folder = Folder {}
  folder.stamp(:photo, 3)
  hour = each(0..20)
  expect folder.is_valid(:photo, hour) == (3 <= hour <= 8)
  expect not folder.is_valid(:address, hour)
}

test "an application lacks whatever is missing or expired" {
  var folder = Folder {}
  expect folder.first_lacking(:photo, 0) is none
  folder.stamp(:photo, 1)
  expect folder.first_lacking(:id, 2) == :address
  folder.stamp(:address, 2)
  expect folder.first_lacking(:id, 6) is none
  expect folder.first_lacking(:id, 7) == :photo
}

test "each paper is listed after its needs, and leads to the permit" {
  paper = each(Paper.all)
  expect needs(paper).all(need => Int(need) < Int(paper))
  expect paper == :permit or Paper.all.any(later => needs(later).has(paper))
}
