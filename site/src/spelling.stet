// How plans are written down to be saved. Nothing that's read back is trusted.
import crc
import ./warehouse/aisles { Aisles }
import ./warehouse/grid { Block, Direction }
import ./warehouse/links { Arrow }
import ./warehouse/plan { Plan }

// A lane is the first letter of the way that it runs, which is a capital if it's painted.
const plain_letters = "eswn"
const painted_letters = "ESWN"

// The desks' blocks and then the lanes, as in "23,31,60,90,96:eneseN…".
pub fn spell(plan: Plan) -> Text {
  var text = plan.blocks.map(block => "{block}").join(",") + ":"
  for arrow in plan.aisles.lane_arrows() {
    text.push(
      (if arrow.is_painted { painted_letters } else { plain_letters })[Int(arrow.direction)]
    )
  }

  text
}

// Returns none for anything that isn't a plan, or that breaks a rule of the warehouse.
pub fn read_plan(text: Str) -> Plan? {
  (numbers, some(letters)) = text.cut(':') else return none
  var blocks = List<Block>(), arrows = List<Arrow>()
  for number in numbers.split(',') { blocks.push(try Block.of(try number.to_int())) }
  for letter in letters.bytes {
    index = plain_letters.bytes.find(letter) else try painted_letters.bytes.find(letter)
    arrows.push(Arrow {
      direction: Direction.all[index],
      is_painted: painted_letters.bytes.has(letter),
    })
  }

  Plan.of(blocks, try Aisles.of(arrows))
}

// Adds a checksum, since damage could turn one plan or score into another that breaks no rule.
pub fn seal(text: Str) -> Text { "{text}#{crc.crc32(0, text).hex(8)}" }

pub fn unseal(sealed: Str) -> Str? {
  (text, _) = sealed.cut_last('#')
  if seal(text) == sealed { text } else { none }
}
