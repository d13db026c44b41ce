// What a terminal sends for each key that the tests press. Enter and Tab are written \r and \t.
pub const up = "\x1b[A"
pub const down = "\x1b[B"
pub const left = "\x1b[D"
pub const right = "\x1b[C"
pub const home = "\x1b[H"
pub const end = "\x1b[F"
pub const page_up = "\x1b[5~"
pub const page_down = "\x1b[6~"
pub const delete = "\x1b[3~"
pub const backspace = "\x7f"
pub const escape = "\x1b"
pub const f1 = "\x1bOP"
pub const ctrl_a = "\x01"
pub const ctrl_c = "\x03"
pub const ctrl_d = "\x04"
pub const ctrl_e = "\x05"
pub const ctrl_f = "\x06"
pub const ctrl_g = "\x07"
pub const ctrl_h = "\x08"
pub const ctrl_k = "\x0b"
pub const ctrl_n = "\x0e"
pub const ctrl_o = "\x0f"
pub const ctrl_q = "\x11"
pub const ctrl_r = "\x12"
pub const ctrl_t = "\x14"
pub const ctrl_x = "\x18"
