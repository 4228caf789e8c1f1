// A thumbnail of how a string moves under a finger.
import ../rules/fingering { Contact }
import ../rules/places { string_length }

const width = 80.0

fn x_of(position: Int) -> F64 { width - width * F64(position) / F64(string_length) }

fn loops_path(contact: Contact) -> Text {
  count = if contact is :node(node) { Int(node.denominator) } else { 1 }
  start = if contact is :pressed(position) { x_of(position) } else { 0.0 }
  span = (width - start) / F64(count)
  one_loop = "q{span / 2.0} -9 {span} 0 q{-span / 2.0} 9 {-span} 0 m{span} 0"
  "M0 6 H{start} {one_loop.repeat(count)}"
}

pub view Sketch(contact: Contact) {
  <svg class="sketch" viewBox="0 0 {width} 12" aria-hidden="true">
    <path d={loops_path(contact)}/>
    if contact.position() is some(position) {
      <circle class.solid={contact is :pressed(_)} cx={x_of(position)} cy="6" r="2.6"/>
    }
  </svg>
}
