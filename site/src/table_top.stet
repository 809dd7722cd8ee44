// A table's outline, for the floor plan and for paper. It's drawn round the table's middle.
import ./rules/tables { Table, chair_radius }

pub view TableTop(table: Table, ...g) {
  half = table.half_length()

  <g ...>
    match table.shape {
      :round => <circle r={table.ring() - chair_radius - 4}/>
      :across => <rect x={-half} y="-26" width={2 * half} height="52" rx="8"/>
      :down => <rect x="-26" y={-half} width="52" height={2 * half} rx="8"/>
      :top => <rect x={-half} y="2" width={2 * half} height="52" rx="8"/>
    }
  </g>
}
