test address_of {
  :bytes, 0              => Address { page: none, offset: 0 }
  :bytes, 3              => Address { page: none, offset: 1536 }
  :bytes, (1 << 23) - 1  => Address { page: none, offset: 0xffff_fe00 }
  :blocks, 3             => Address { page: none, offset: 3 }
  :blocks, (1 << 32) - 1 => Address { page: none, offset: 0xffff_ffff }
  :pages, 3              => Address { page: 0, offset: 3 }
  :pages, 1 << 32        => Address { page: 1, offset: 0 }
  :pages, (1 << 40) - 1  => Address { page: 255, offset: 0xffff_ffff }
}
