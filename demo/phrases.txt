# Phrases that demand a personal seal
押印
捺印
実印
認印
㊞

# Wording in which those phrases don't count
!押印を要しない
!押印を省略することができる
!公印を押印
