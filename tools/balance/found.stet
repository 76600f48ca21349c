// The best rules that the search has found against today's rivals. README.md says how to run it.
import ./players { Rules }

pub const blind = Rules {
  rows: [
    [1070, -109, -43, -162, 63, -74, 300, -89, -39, 190, 124, 178, -307, 250, -396],
    [2028, -79, 81, 512, -23, 79, 121, -63, -38, -138, -325, -140, -6, 2, 105],
    [1893, -61, 1, 59, 61, -26, -117, -284, -120, 139, 75, 128, -160, 24, 193],
    [2032, 283, -287, 608, 97, 219, -126, 171, -245, 47, 13, 36, -86, 2, -25],
    [2266, 82, 126, -111, 14, 131, 79, 151, -18, 42, -42, -210, 100, -146, 2],
    [1741, 300, -243, 425, 87, -68, -47, -44, -40, 188, 58, 9, -257, 31, -306],
    [4504, -13, 30, -143, 66, 346, -63, -160, 536, 215, 111, -88, -31, 92, 10],
    [2124, 283, -178, 276, -134, -110, 98, -45, 53, -31, 26, -141, 18, 131, 16],
  ],
}

// Found for the patient watcher. The trusting watcher and the bluffer bid by them too.
pub const watching = Rules {
  rows: [
    [1104, -42, -44, 314, 61, -90, 100, -28, -6, -220, -127, 80, -196, 462, -4],
    [1954, -252, 238, 593, 40, 172, 15, 29, 285, 60, 121, -90, -171, -237, -64],
    [1820, 229, -45, 106, 102, 141, -264, -385, -546, -90, -85, -104, 292, -82, 35],
    [2436, 180, -185, 409, 67, -267, -122, -129, -700, -144, -155, -92, 63, 109, -43],
    [2653, -67, 280, -156, -33, 145, -88, 283, 175, 45, -72, 108, -129, -283, -122],
    [1753, 200, 45, 489, 40, -35, -22, -32, 63, 52, -10, -10, 43, 305, -89],
    [4686, -313, 247, -239, -94, -118, 80, 97, 172, 281, 65, 38, 53, -27, -294],
    [2216, 358, 71, 456, 145, -49, 30, -55, -35, 278, 11, 14, 49, 45, -81],
  ],
}
