// The best rules that the search has found against today's rivals. README.md says how to run it.
import ./players { Rules }

pub const blind = Rules {
  rows: [
    [1337, -5, 71, 25, -6, -64, -11, -24, 4, -13, -6, -95, -27, 71, 10],
    [1981, -25, 7, 562, 32, -22, 30, -75, 6, -78, 30, -2, -37, 32, -106],
    [1741, 45, 31, 41, 25, -110, 10, 4, -69, -2, -20, -7, -22, 36, -3],
    [2017, -14, 60, 613, 19, 7, -34, -18, -2, -7, 10, -40, 6, -29, 65],
    [2344, -61, 38, -30, 13, -80, -16, -2, 12, 18, -42, 10, -75, 10, 4],
    [1904, 116, 40, 533, 4, -10, -22, 29, 33, 67, -42, 8, 5, 42, 25],
    [4527, 5, -29, -11, 5, -3, 38, 47, -32, 5, -25, -57, -30, -5, -6],
    [2109, -16, 34, 582, -41, 26, -48, 7, -10, 13, 14, -47, 0, 53, -33],
  ],
}

// Found for the patient watcher. The trusting watcher and the bluffer bid by them too.
pub const watching = Rules {
  rows: [
    [1261, -32, 76, 40, 3, -66, 1, 30, -82, -10, -40, -60, -71, 103, 84],
    [1985, -10, -3, 520, -21, -43, 69, 12, 29, 4, 17, -25, 12, -14, -72],
    [1761, 41, 22, -29, 8, -33, -5, -13, -87, 0, -38, -35, 34, -9, -40],
    [2028, 17, 38, 644, 6, -92, -44, -37, -47, 24, -49, -46, 22, -54, 29],
    [2387, -18, 12, -14, -56, -37, -54, 34, -3, 9, 52, -30, -52, 89, 26],
    [1930, 123, 43, 528, -4, -12, -11, 53, 25, 100, -33, 18, 20, 53, -34],
    [4524, 4, 0, -62, -50, -56, -34, 58, -1, -18, -51, -95, 43, 11, 19],
    [2046, -64, 50, 623, -34, 25, 5, -95, -2, -19, 17, -55, 4, 44, -12],
  ],
}
