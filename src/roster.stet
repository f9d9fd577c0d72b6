// Which machines a log has, what they're called, and which slot each of them is in.
import ./shares { MachineId, Slot }

// The number in a slot whose machine was removed.
const nobody = -1

pub type Roster {
  // The number of the machine in each slot. Every add looks here, so it's kept small.
  numbers: SideTable<Slot, Int> = SideTable.new(),
  names: SideTable<Slot, Text> = SideTable.new(),
  by_name: Map<Text, MachineId> = Map(),

  // These are filled before any slot is added.
  vacant: List<Slot> = [],

  // How many machines have ever been added.
  pub readonly added: Size = 0,
}
  claim @names.items.size == @slot_count() and every number in @numbers.items { number < @added }

  claim @vacant.all_distinct(slot => slot)
    and every slot: Slot { @vacant.has(slot) == @is_vacant(Int(slot)) }

  // Just the machines that are here are found by name.
  claim every name, id in @by_name { @name(id) == name }
  claim every id: MachineId { not @has(id) or @by_name.get(@names[id.slot]) == id }

pub spec fn Roster.name(self, id: MachineId) -> Text? {
  if @has(id) { @names.items.get(Int(id.slot)) } else { none }
}

pub spec fn Roster.is_vacant(self, slot: Int) -> Bool { @numbers.items.get(slot) == nobody }

pub fn Roster.new() -> Roster { Roster {} }

pub fn Roster.slot_count(self) -> Size { @numbers.items.size }

pub inline fn Roster.has(self, id: MachineId) -> Bool {
  @numbers.items.get(Int(id.slot)) == id.number
}

// Whether this could be the id of a machine that's here or was removed.
pub fn Roster.may_have_given(self, id: MachineId) -> Bool {
  id.number < @added and Int(id.slot) < @slot_count()
}

pub fn Roster.find(self, name: Str) -> MachineId? {
  claim every id: MachineId { (result == id) == (@name(id) == name) }

  try @by_name.get(name)
}

pub fn Roster.name_of(self, id: MachineId) -> Str {
  proved require @has(id)
  claim @name(id) == result

  @names[id.slot]
}

pub fn Roster.ids(self) -> List<MachineId> {
  claim result.all_distinct(id => id) and every id: MachineId { result.has(id) == @has(id) }

  @by_name.values()
}

// The id that the next machine will have.
pub fn Roster.next_id(self) -> MachineId {
  MachineId { number: @added, slot: @vacant.last() else Slot(@numbers.items.size) }
}

pub fn Roster.add(edit self, id: MachineId, name: Str) {
  proved require id == @next_id() and @find(name) is none
  claim @name(id) == name and @added == old @added + 1
  claim every other: MachineId { other == id or @name(other) == (old self).name(other) }

  @added = Size.of(@added + 1) else panic("a count of machines has passed 2^56")
  @by_name[name] = id
  if @vacant.pop() is some(slot) {
    @numbers[slot] = id.number
    @names[slot] = name
  } else {
    @numbers.push(id.number)
    @names.push(name)
  }
}

pub fn Roster.remove(edit self, id: MachineId) {
  proved require @has(id)
  claim not @has(id) and @added == old @added
  claim every other: MachineId { other == id or @name(other) == (old self).name(other) }

  @by_name.swap_remove(replace(edit @names[id.slot], ""))
  @numbers[id.slot] = nobody
  @vacant.push(id.slot)
}
