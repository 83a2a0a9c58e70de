@./bench/sample
=Traffic_any_call#890f0a20 249a5765 32768 261b80c93b881b748e17008ddcc088abc388000080000001
=Traffic_new#2325101f 4376af57 1 4a4d801b749e82519e3e809e1f399100018d00019e0000010001801b749408659400019400010110dd94bb349400010100018010dd800001801b74969499960001801b749fabc39f00019f00010110dd9fbb349f00010100018010dd80000080000001000001
=Traffic_word_of#2fa53368 92180ec0 524288 e88f801b748510dd850001800002854de079000179000001403985c64185000080
=Vocabulary_any_expression#29dc167a a1d74be6 16384 0001801b7487abc387585b80cb1087cb1087585b83585b85bb348730fd80
=Vocabulary_any_option#e455d0ce 610c4c56 131072 abc38000017b00017f2a3280
=any_name#eb0f879d 6dd056e8 64 3a8f801b7487020386000080
=pick#f9ea86e4 4a2c2457 262144 6f9480
@./flagword
=Schema_allows#a89a0d4a 0a60922c 524288 10dd8021e4801b7486a5bd866ec580000178585b80fcdf80
=Schema_check#5e406500 d3d291b8 67108864 10dd8021e4801b7486a5bd866ec580000180585b7510dd802a3275000080
=Schema_format#7bc9f415 4f99c18e 4194304 2a3280
=Schema_format_to#eee314a5 4f99c18e 4194304 2a3280
=Schema_parse#8c5ec216 9f56ef05 16384 abc3802a3280000001
=Schema_parse_override#51372351 226fa55c 4194304 abc380000080000001
=Violation_text_for_Shown#b863bfb5 8288c5e9 1048576 f51780
@./names
=Names_describe#2b45faf6 11ec0470 1048576 000180a3b8848d3484c93b84c9aa841b748410dd010001010001841b748e3f7e8ec3c78400028400018443af01000184cc0b801b7401000101985e01cb1001cb1001baff011b7401a0d001dbd3017c95011b74019d6b013a3d01a3b8801b7401000101985e01cb1001cb1001baff011b7401a0d001dbd3017c95011b74019d6b013a3d011b7480f080801b7401585b01000101000101000080
=Names_format_to#1a57820a a108ca42 4194304 0001801b74820001801b748a035a8a38b980e0408a000180a3b882a86e808e67801b748010dd010001010001801b748a3f7e8ac3c780000280000101000180000180bb3480949180a3b887a27a87c93b01c9aa871b748710dd010001010001871b74913f7e91c3c78700028700018743af01000287cbe50100018776f8801b7401000101985e01cb1001cb1001baff011b7401a0d001dbd3017c95011b74019d6b013a3d01a3b8801b7401000101985e01cb1001cb1001baff011b7401a0d001dbd3017c95011b74019d6b013a3d011b7480f080801b7401585b01000101000101000080
=Names_parse#9f2739b5 7ba69538 4194304 cb1080abc379825179000079000001abc380000080000001
=Names_parse_by_window#c8ad926a c04a209b 4194304 43af80cb1082cb1080ae927e1b74893a3d8885387e1b74893a3d8885387e1b74893a3d8885387e1b74893a3d88ba8a7e585b7e585b80abc384d3d8841b7484000101e226841b74840001841b748e46ba8e38b98ce0408e5f7b8461578400017100018400010110dd84abc384000184000101000284000184caa271000171c6418400000110dd80abc30100010100010112e301c64101000001bb3480000080
=Names_parse_slowly#66893739 1b714a0d 262144 d15a801b748000018000010110dd80253e80cb10801b748000018000010110dd8010dd8010dd7e00017e00017e1b7480cb1080cb1080585b0100018010dd80000101abc380bb3401000180121680cb1080cb1080585b0100018000018010dd8010dd01585b0110dd80abc30110dd01000201000101825101585b0100010100010110dd01585b0100010100010110dd0100010100010110dd803e8001585b01abc38010dd8000028000017e10dd7e10dd7e00017e10dd01000201585b0110dd0110dd01000201000101585b01585b0110dd8000018000010110dd80000280abc301000101000101000201000101585b0110dd010001010000010000802a3201
=Names_top_bits#5d1f8675 997ccb21 4194304 0d8480
=Span_term#8bffa07d 4f99c18e 262144 2a3280
@./overrides
=Override_apply#01f2fd29 bff2225d 268435456 cac780
=Override_holds_in#0f01bef1 460c1f24 4194304 3efb80
=Override_mask#67bcfb61 4fdfe601 4194304 be3280
=Override_new#5ee4bb79 c88d4c1e 67108864 1a9d80
=Override_then#7160c51f ee48dc13 8388608 d3e180
=Override_together_with#c1996aab 9641957a 8388608 5ca380000080000001
=fold_three#02ce43c6 201a39f8 134217728 5d7280
@./rules
=Rule_is_broken_by#ed20824e e59d4e49 2097152 3e80809daa80000001
=Rulebook_search#9ae02d92 ae39e162 2097152 0001801b7480825180393080bb3401000001
=Sieve_first_broken#2ae5b56d a3f2c66b 2097152 21e4801b7486a5bd864e8580a3b8803cf280000080cb1d01000001
=doubled_byte#0b42b230 3bf9eb3b 1073741824 a39e80
=group_of#f38a85ed 8bf461d3 2097152 32dd80
@./window
=Ends_next#fd50e60b 027c7525 16777216 e7178000007c33f67f
=Ends_with_end_of_text#23a99af0 71b21d96 4194304 a06780
=Piece_new#542f9226 2b84b40f 8388608 0001801b748afe528a38b982e0408a3f5280
=Piece_starting_with#ccf60a25 f7ff0cc6 8388608 f83480
=all_if#d63b3a46 35b7638e 33554432 a16280
=copy_short#1ac848fc 1003c682 1048576 bb34801b748afe528a38b97fe0408a3f5280
=joined#c75b8a02 827783b5 2097152 df9e80
=only_if#8ed908b9 f868fdaf 8388608 33a980
