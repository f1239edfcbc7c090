import ./design { Design }
import ./helpers { drawn }

test "the file is in millimeters, with the hole before the edge" {
  expect document(Survey(Design { sheet: drawn("#### #.## ####"), width: 1 })) == """
    <svg xmlns="http://www.w3.org/2000/svg" width="4mm" height="3mm" viewBox="0 0 4 3">
    <desc>Ready. Cut the paths in order.</desc>
    <g fill="none" stroke="red" stroke-width="0.1">
    <path d="M1 2 L2 2 L2 1 L1 1 Z"/>
    <path d="M0 0 L4 0 L4 3 L0 3 Z"/>
    </g>
    </svg>\n
    """
}

test "the file says if the design isn't ready" {
  expect document(Survey(Design { sheet: drawn("##.#"), width: 1 }))
    .contains("Not ready: 1 island.")
}
