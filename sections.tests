test plain_spelling {
  "tenor"     => "tenor"
  "  TENOR "  => "tenor"
  " Alto  2 " => "alto  2"
  "@AZ[`az"   => "@az[`az"
  "   "       => ""
  "TÉNOR"     => "tÉnor"
  "\tbass\n"  => "\tbass\n"
}
