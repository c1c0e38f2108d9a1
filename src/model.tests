// A plain model of the rules about products. A plan is written out as an advisory, and its faults
// are worked out from the plan alone, with none of the validator's code.
import json
import ./samples { declared, harmless_cvss, sample }

// With so few IDs, random advisories often define one twice, or not at all. Products and groups
// use the same ones, which must not be mixed up.
type Id = a | b | c | d
type Home = listed | nested(depth: u8) | related(Id, Id)
type Statement = remediation | threat | flag | score_2_0 | score_3_0 | score_3_1

table Status          | group: Str? {
  first_affected      | "affected"
  known_affected      | "affected"
  last_affected       | "affected"
  known_not_affected  | "not affected"
  fixed               | "fixed"
  first_fixed         | "fixed"
  under_investigation | "under investigation"
  recommended         | none
}

table Cve | text: Str {
  early   | "CVE-2026-1000"
  late    | "CVE-2026-10000"
}

data Group { id: Id, products: Set<Id> }
data Remark { statement: Statement, products: Set<Id>, groups: Set<Id> }
data Vulnerability { cve: Cve?, statuses: Map<Status, Set<Id>>, remarks: List<Remark> }
type Vulnerabilities = List<Vulnerability> where it.size <= 3

pub type Plan {
  definitions: List<(Id, Home)>,
  groups: List<Group>,
  vulnerabilities: Vulnerabilities,
  is_tree_last: Bool,
  is_vex: Bool,
}

type Role =
  | product_definition
  | group_definition
  | part(of: Id)
  | group_member
  | status(owner: Text, Status)
  | product_use(owner: Text, Statement, remark: Text)
  | group_use(owner: Text, Statement, remark: Text)

// One ID in the advisory. An owner is a vulnerability's pointer.
data Mention { id: Id, role: Role, pointer: Text }

// Notes each ID as it's written, and the faults that need no other part of the advisory.
type Writer {
  mentions: List<Mention> = [],
  faults: List<Text> = [],
  first_owners: Map<Cve, Text> = Map(),
}

fn object(members: [Text]) -> Text { "\{" + members.join(",") + "}" }
fn member(name: Str, value: Str) -> Text { "\"{name}\":{value}" }

// An empty array is left out, as CSAF allows none.
fn array_member(name: Str, items: [Text]) -> List<Text> {
  if items.is_empty() { [] } else { [member(name, "[" + items.join(",") + "]")] }
}

// The report shows a pointer's last 24 steps.
fn shortened(pointer: Str) -> Text {
  steps = pointer.split('/').list()[1..]
  if steps.size <= 24 { "{pointer}" } else { ".../" + steps.last_items(24).join("/") }
}

fn Writer.id(edit self, id: Id, role: Role, pointer: Str) -> Text {
  @mentions.push(Mention { id, role, pointer: shortened(pointer) })
  json.quote(id.name)
}

fn Writer.ids(edit self, name: Str, ids: [Id], role: Role, parent: Str) -> List<Text> {
  var items = List<Text>()
  for at, id in ids { items.push(@id(id, role, "{parent}/{name}/{at}")) }
  array_member(name, items)
}

fn Writer.product(edit self, id: Id, pointer: Str) -> Text {
  object([`"name":"n"`, member("product_id", @id(id, :product_definition, "{pointer}/product_id"))])
}

fn Writer.tree(edit self, plan: Plan) -> Text {
  var branches = List<Text>(), listed = List<Text>(), related = List<Text>(), groups = List<Text>()
  for (id, home) in plan.definitions {
    :nested(depth) = home else continue
    pointer = "/product_tree/branches/{branches.size}" + "/branches/0".repeat(depth)
    start = `{"category":"legacy","name":"n",`
    leaf = start + member("product", @product(id, "{pointer}/product")) + "}"
    branches.push((start + `"branches":[`).repeat(depth) + leaf + "]}".repeat(depth))
  }

  for (id, home) in plan.definitions {
    if home is :listed {
      listed.push(@product(id, "/product_tree/full_product_names/{listed.size}"))
    }
  }

  for (id, home) in plan.definitions {
    :related(component, host) = home else continue
    pointer = "/product_tree/relationships/{related.size}"
    var members: List<Text> = [`"category":"installed_on"`]
    members.push(member("full_product_name", @product(id, "{pointer}/full_product_name")))
    for (name, part) in [("product_reference", component), ("relates_to_product_reference", host)] {
      members.push(member(name, @id(part, :part(id), "{pointer}/{name}")))
    }

    related.push(object(members))
  }

  for at, group in plan.groups {
    pointer = "/product_tree/product_groups/{at}"
    id = member("group_id", @id(group.id, :group_definition, "{pointer}/group_id"))
    groups.push(object([id] + @ids("product_ids", group.products.keys(), :group_member, pointer)))
    if group.products.size == 0 { @faults.push("schema {pointer}") }
    if group.products.size == 1 { @faults.push("schema {pointer}/product_ids") }
  }

  // A product that's never mentioned keeps the tree from being empty.
  listed.push(`{"name":"n","product_id":"spare"}`)
  object(
    array_member("branches", branches)
      + array_member("full_product_names", listed)
      + array_member("relationships", related)
      + array_member("product_groups", groups)
  )
}

table Statement.list_name(self) -> Str {
  :remediation => "remediations"
  :threat      => "threats"
  :flag        => "flags"
  else         => "scores"
}

// A flag's date keeps it from being a copy of another.
fn Statement.other_members(self, position: Int) -> Text {
  match self {
    :remediation => `"category":"workaround","details":"d"`
    :threat => `"category":"impact","details":"d"`
    :flag => `"label":"component_not_present","date":"2026-03-02T10:00:00.` + "{position}Z\""
    :score_2_0 => member("cvss_v2", harmless_cvss("2.0"))
    :score_3_0 => member("cvss_v3", harmless_cvss("3.0"))
    :score_3_1 => member("cvss_v3", harmless_cvss("3.1"))
  }
}

fn Writer.remark(edit self, remark: Remark, owner: Str, position: Int) -> Text {
  Remark { statement, products, groups } = remark
  pointer = "{owner}/{statement.list_name()}/{position}"
  product_use = Role.product_use(owner, statement, pointer)
  var members: List<Text> = [statement.other_members(position)]
  if statement.list_name() == "scores" {
    if products.is_empty() { @faults += ["schema {pointer}", "schema {pointer}"] }
    return object(members + @ids("products", products.keys(), product_use, pointer))
  }

  members += @ids("product_ids", products.keys(), product_use, pointer)
  members += @ids("group_ids", groups.keys(), :group_use(owner, statement, pointer), pointer)
  if products.is_empty() and groups.is_empty() {
    if statement is :remediation { @faults.push("6.1.29 {pointer}") }
    if statement is :flag { @faults.push("6.1.32 {pointer}") }
  }

  object(members)
}

fn Writer.vulnerability(edit self, vulnerability: Vulnerability, owner: Str) -> Text {
  var members: List<Text> = [`"title":"t"`], lists = List<Text>()
  if vulnerability.cve is some(cve) {
    members.push(member("cve", json.quote(cve.text)))
    first = @first_owners.get_or_insert(cve, owner)
    if first != owner { @faults.push("6.1.23 {owner}/cve see {first}/cve") }
  }

  for status, products in vulnerability.statuses {
    lists += @ids(status.name, products.keys(), :status(owner, status), "{owner}/product_status")
  }

  if not lists.is_empty() { members.push(member("product_status", object(lists))) }
  for name in ["remediations", "threats", "flags", "scores"] {
    var items = List<Text>()
    for remark in vulnerability.remarks {
      if remark.statement.list_name() == name { items.push(@remark(remark, owner, items.size)) }
    }

    members += array_member(name, items)
  }

  object(members)
}

fn Writer.advisory(edit self, plan: Plan) -> Text {
  category = if plan.is_vex { "csaf_vex" } else { "csaf_base" }
  document = member("document", json.parse(sample([declared(category)])).at("document").json())
  tree = member("product_tree", @tree(plan))
  var items = List<Text>()
  for at, each in plan.vulnerabilities { items.push(@vulnerability(each, "/vulnerabilities/{at}")) }
  members = [document, tree] + array_member("vulnerabilities", items)
  object(if plan.is_tree_last { members.reversed() } else { members })
}

pub fn Plan.written(self) -> Text {
  var writer = Writer {}
  writer.advisory(self)
}

fn Plan.parts_of(self, product: Id) -> List<Id> {
  @definitions.flat_map(((defined, home)) => {
    if defined == product and home is :related(part, host) { [part, host] } else { List<Id>() }
  })
}

// The product, its parts, their parts and so on.
fn Plan.contents_of(self, product: Id) -> Set<Id> {
  var contents = Set.of([product])
  for _ in Id.all {
    contents.extend(contents.keys().flat_map(part => @parts_of(part)))
  }

  contents
}

// The products that a mention gives a statement. A group has those of all its definitions.
fn Plan.covered_by(self, mention: Mention) -> List<Id> {
  if mention.role is :product_use(_, _, _) { return [mention.id] }
  @groups.filter(group => group.id == mention.id).flat_map(group => group.products.keys())
}

// Which vulnerability a mention is in, and in what.
fn Mention.remark(self) -> (Text, Statement, Text)? {
  match @role {
    :product_use(owner, statement, remark) | :group_use(owner, statement, remark) =>
      (owner, statement, remark)
    else => none
  }
}

// The first mention by which another score or flag covers a product that this one does.
fn Plan.covered_before(self, mention: Mention, earlier: [Mention]) -> Mention? {
  (owner, statement, remark) = try mention.remark()
  if statement is :remediation | :threat { return none }
  rivals =
    earlier.filter(each => each.remark() is some((o, s, _)) and o == owner and s == statement)
  for product in @covered_by(mention) {
    first = rivals.first_where(rival => @covered_by(rival).has(product)) else continue
    if first.remark()?.2 != remark { return first }
  }

  none
}

// What an owner's statuses are about: its CVE, or else just itself.
fn Plan.subject_of(self, owner: Str) -> Text {
  for at, vulnerability in @vulnerabilities {
    if owner == "/vulnerabilities/{at}" and vulnerability.cve is some(cve) { return cve.text }
  }

  owner
}

// The first listing of the product for its vulnerability, if that's in another status group.
fn Plan.contradicted(self, mention: Mention, earlier: [Mention]) -> Mention? {
  :status(owner, status) = mention.role else return none
  first = try earlier.first_where(each => {
    each.id == mention.id
      and each.role is :status(o, s)
      and @subject_of(o) == @subject_of(owner)
      and s.group is not none
  })

  if first.role is :status(_, s) and status.group is not none and s.group != status.group {
    return first
  }

  none
}

// Whether one of these kinds of statement names the product or a group of its, for this owner.
fn Plan.is_covered(self, product: Id, owner: Str, kinds: [Statement], all: [Mention]) -> Bool {
  all.any(mention => match mention.role {
    :product_use(o, kind, _) => o == owner and kinds.has(kind) and mention.id == product
    :group_use(o, kind, _) => o == owner
      and kinds.has(kind)
      and @groups.any(group => group.id == mention.id and group.products.has(product))
    else => false
  })
}

// A plan's vulnerabilities have no `notes` or `ids`.
fn Plan.faults_as_vex(self, mentions: [Mention]) -> List<Text> {
  var faults = List<Text>()
  if @vulnerabilities.is_empty() { faults.push("6.1.27.11 ") }
  for at, vulnerability in @vulnerabilities {
    faults.push("6.1.27.5 /vulnerabilities/{at}")
    if vulnerability.cve is none { faults.push("6.1.27.8 /vulnerabilities/{at}") }
    has_status = vulnerability.statuses.any((status, products) => {
      status is :fixed | :known_affected | :known_not_affected | :under_investigation
        and not products.is_empty()
    })

    if not has_status { faults.push("6.1.27.7 /vulnerabilities/{at}") }
  }

  for mention in mentions {
    :status(owner, status) = mention.role else continue
    if status is :known_not_affected
        and not @is_covered(mention.id, owner, [:flag, :threat], mentions) {
      faults.push("6.1.27.9 {mention.pointer}")
    }

    if status is :known_affected and not @is_covered(mention.id, owner, [:remediation], mentions) {
      faults.push("6.1.27.10 {mention.pointer}")
    }
  }

  faults
}

// Each is a label, a pointer, and the pointer of any value that it conflicts with.
pub fn Plan.expected_faults(self) -> List<Text> {
  var writer = Writer {}
  _ = writer.advisory(self)
  var faults = copy writer.faults
  if @is_vex { faults += @faults_as_vex(writer.mentions) }
  for at, mention in writer.mentions {
    Mention { id, role, pointer } = mention
    earlier = writer.mentions[..at]
    if role is :product_definition | :group_definition {
      first = earlier.first_where(each => each.id == id and each.role == role) else continue
      label = if role is :product_definition { "6.1.2" } else { "6.1.5" }
      faults.push("{label} {pointer} see {first.pointer}")
    } else if role is :group_use(_, _, _) {
      if not @groups.any(group => group.id == id) { faults.push("6.1.4 {pointer}") }
    } else if not @definitions.any(definition => definition.0 == id) {
      faults.push("6.1.1 {pointer}")
    }

    if role is :part(whole) and @contents_of(id).has(whole) { faults.push("6.1.3 {pointer}") }
    if @contradicted(mention, earlier) is some(first) {
      faults.push("6.1.6 {pointer} see {first.pointer}")
    }

    if @covered_before(mention, earlier) is some(first) {
      label = if mention.remark()?.1 == :flag { "6.1.33" } else { "6.1.7" }
      faults.push("{label} {pointer} see {first.pointer}")
    }
  }

  faults
}

// A plan seldom has several flags for one vulnerability, so this makes one that has nothing else.
pub fn Plan.with_only_flags(self) -> Plan {
  remarks =
    @vulnerabilities.flat_map(each => each.remarks).map(each => Remark { ..each, statement: :flag })
  Plan { ..self, vulnerabilities: [Vulnerability { cve: none, statuses: Map(), remarks }] }
}

// Keeps the first vulnerability, and follows it with a copy whose remarks are backwards.
pub fn Plan.with_echo(self) -> Plan {
  first = @vulnerabilities.first() else return self
  Plan {
    ..self,
    vulnerabilities: [first, Vulnerability { ..first, remarks: first.remarks.reversed() }],
  }
}

// A plan seldom lists a product that needs cover, so this makes a VEX in which every product does.
pub fn Plan.with_all_listed(self) -> Plan {
  var statuses = Map<Status, Set<Id>>()
  for status in [Status.known_affected, Status.known_not_affected] {
    statuses[status] = Set.of(Id.all)
  }

  vulnerabilities = @vulnerabilities.map(each => Vulnerability { ..each, statuses })
  Plan { ..self, vulnerabilities, is_vex: true }
}

// Items with one CVE seldom list the same product, so this adds one product to each of their lists.
pub fn Plan.with_common_product(self) -> Plan {
  var vulnerabilities = List<Vulnerability>()
  for each in @vulnerabilities {
    lists = each.statuses.map((status, products) => (status, products.union(Set.of([Id.a]))))
    vulnerabilities.push(Vulnerability { ..each, statuses: Map.of_pairs(lists) })
  }

  Plan { ..self, vulnerabilities }
}

// A group that's named is seldom defined twice, so this gives each product of each group a
// definition of its own.
pub fn Plan.with_split_groups(self) -> Plan {
  groups = @groups.flat_map(group => {
    group.products.map(product => Group { id: group.id, products: Set.of([product]) })
  })

  Plan { ..self, groups }
}
