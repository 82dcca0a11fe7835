// A peg's label that the player is still writing. It's always one that a customer could ask for.
import ./cloth { Fabric }
import ./customers { fabrics_asked_for }
import ./orders { Garment, GarmentSize, Order }

pub type Field = garment | size | fabric

// `field` is the one that's being changed. `preferred` is kept while the player passes through
// garments that don't come in it.
pub data Draft {
  garment: Garment = :shirt,
  size: GarmentSize = :small,
  preferred: Fabric = :calico,
  field: Field = :garment,
}

pub fn Draft.new(label: Order?) -> Draft {
  order = label else return Draft {}
  var draft = Draft { garment: order.garment, size: order.size }
  if order.material is :cloth(fabric) { draft.preferred = fabric }
  draft
}

pub fn Draft.order(self) -> Order { Order.in_fabric(@garment, @size, @fabric()) }

pub fn Draft.fabric(self) -> Fabric {
  fabrics = fabrics_asked_for(@garment)
  if fabrics.has(@preferred) { @preferred } else { fabrics[0] }
}

pub fn Draft.fields(self) -> List<Field> {
  if @garment.is_patchwork { [:garment, :size] } else { [:garment, :size, :fabric] }
}

pub fn Draft.change_field(edit self, step: Int) { @field = stepped(@fields(), @field, step) }

pub fn Draft.change_value(edit self, step: Int) {
  match @field {
    :garment => @garment = stepped(Garment.all, @garment, step)
    :size => @size = stepped(GarmentSize.all, @size, step)
    :fabric => @preferred = stepped(fabrics_asked_for(@garment), @fabric(), step)
  }
}

// The choices wrap around at either end.
fn stepped<T: Equal + Copy>(choices: [T], current: T, step: Int) -> T {
  at = choices.find(current) else panic("it isn't one of the choices")
  choices[(at + step).floor_mod(choices.size)]
}
