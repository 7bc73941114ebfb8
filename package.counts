@./bench/typists
=Typist_add_booking#22cd768b 2086a388 131072 9a28807ad977abc3804e3976abc38038117b00017f0001801b748ccb108c10dd7f10dd7f43af7babc38c1b7485abc385000181d78284000185bb348c000080
=Typist_keys_left#e0ba67f2 b8fe6473 16777216 42c980
=Typists_finish#8fe305e8 ab0f3be7 1 0001801b74905d11901b749bbb349bbb3490000080
=Typists_plan#ab4b0ea0 872d16dd 512 0001801b749e4fa79e585b93585b9e000080
=Typists_start_task#96ad7716 68e9fc84 262144 6e5780abc37d43af72121680abc37f585b7c585b7e00017f1b7487403087d7827f585b7d000180000080
=Typists_take_turn#9f1da10e 0265b434 16777216 e66080cb107400016aaaff8010dd6dd15a6910dd6c585b6c585b6500016c12166e585b6dfe696c988c80a6b98081eb7c000080
=add_letters#490f9818 e4655115 2097152 0001801b7485403085000080
=booking_text#c6f45215 258ea292 131072 fd0980585b79000180cb1084cd71840001830001841b7488540c870001860001871b7484bb3483000080
=hash#a4070518 cc39ad25 1048576 0001801b748ca96a8c000080
@./input
=Input_clear#5a904780 61716262 2048 1b748077b401d75e80000101bb348083f58033f880000080
=Input_extend#60475ffe daa98b1d 1024 54c880585b0182c780
=Input_finish_line#74adb92b a65130a4 131072 10dd80f0808077b47693a280226080000101bb348083f58033f801000080000001
=Input_has_line#8ac69445 580693b2 2097152 c7c680
=Input_new#ab9bebed 64b71baa 256 ec2880000101bb348083f58033f880000080
=Input_push#ecd25787 0f0d5727 131072 10dd80585b01430180
=Input_read_line#9d300362 9d37a5b2 131072 62cf8000018044e77a31bc8054c880585b76000180cb1080cb1080226080000101bb348083f58033f880000080000001000001
=Input_read_raw#cb6cab5c 3a6965bf 262144 e5678000018044e701d75e80000101bb348083f58033f880000080
=Input_room#dcb5c5be 1c401505 131072 a0a380000101bb348042c980
=Input_set_rules#34fad838 b2e30e4f 262144 d75e80000101bb348083f58033f880000080
=Input_truncate#40f72826 ddb0f0f7 32768 f9e580
=Input_typed#145fb4a7 00000000 524288 000080
=Input_typed_size#9292d06b b8fe6473 32768 42c980
@./keys
=action#fe1e6ddb a256f900 131072 000b8000007f00000100007700007b000075000074000001000001000068
=character_size#decee004 2775c6c6 65536 cb1080cb107d00007bcb1080cb107c00007ccb107fcb100100000100007f
@./line
=Line_capacity#d8c483ce 00000000 65536 000080
=Line_character_before#36feae89 4df5ba71 262144 f08080cb10808e3f80f08001000080000001
=Line_clear#bb1c22cf e2952465 8192 cae58082eb8086b9800001807ac90154c880585b010001801b7488306b88bb3488c47080000001000001
=Line_echo#5267c56e 7720c441 262144 70f680cb1080cad98000010110dd800001807ac90154c880585b014e998000018010dd78517d770001777ac90154c877585b014e9977cb1074cb107410dd747c3801585b74000174000178000080
=Line_echo_high_byte#715ee3a0 590a3135 65536 103080cb108270f682cb10821b7480bb348010dd80bd7c7f77b47d00017f10dd80cb107dffa17d000001c76d7f00017e10dd790001797ac90154c879585b014e997900017f000080
=Line_erase#4d91fedd 7c688af8 32768 b56e8086b98000017a7ac98054c880585b010001801b7485306b85bb3484c47080000001
=Line_forget#aedf1f65 3e9d7f98 65536 ca808000018000010110dd800000802a3201
=Line_redraw_after#70b4ff9d 7c821120 262144 10dd80585b75abc380585b75000080
=Line_redraw_size#dfa0e27a 76d01782 262144 167280
=Line_replace_placeholders#69a87f89 a8b4dc15 32768 7bd28000017b7ac97f54c880585b010001801b7480306b80bb34013f7e801b74830ca581cb1080cb1080cb1080cb108010dd8010dd8010dd80cb1080cb107fcb1080cb107fcb1080cdcb0100018000018000018000028010dd80253e01000180000280cad90100010110dd010001014ec50154c801585b014e99010001015e9280000080
=Line_restart#10e670d1 00000000 131072 000080
=Line_retype#42b272bb 691b0f28 8192 0001801b748abcc38a30fd80
=Line_run_before#75ba1858 f072a792 65536 0001801b7484abc384253e83a3b884000080
=Line_start_of#ae159286 210074fb 32768 00048010dd7b0000011b747b6f947b0000011b9e7f00007a000001
=Line_width#a1b71dd5 057ad1ed 524288 9dac80b78280000001
=Line_width_at#def53e4c 475cb8ac 262144 ecd580000080cacd78
=Line_width_between#a6a0c86a c30be69a 262144 0001801b748141eb7d000080
=Line_width_from#c48c0274 a353b1c4 262144 10dd802a32802a3279
@./line_sizes
=LineSizes_pop#8b66616d 0efcf5a7 4096 000180cb108212d98223bf803ae580f49b82287c801b7480bb3480000001
=LineSizes_push#ada05adb 224a07cd 4096 b9e080
=after#a7bb28f0 cef78f20 32768 e777800000803d5801b78201000001
@./output
=Output_back_up#d6afc188 4f99c18e 16384 2a3280
=Output_blank_ahead#3a95a0ad 62aef67a 8192 30fd80
=Output_drain_buffer#4a48b8eb 77c4d73a 524288 10dd800001807ac901e56780000180000080
=Output_extend#3006d50c 105bfa5a 524288 10dd8000017e7ac97e54c880585b0182c780
=Output_push_control#ff1b0186 3d2cea59 2048 b0cd8000018010dd010001017ac90154c801585b014e9901000080
=Output_repeat#e47c75ea 105bfa5a 16384 10dd8000017f7ac97d54c880585b0182c780
=Output_show_interrupt#0a1308fb 2635b8aa 2048 abc38000010110dd800001017ac98054c880585b014e9980000080
=Output_write#46295b54 6e0f0791 262144 10dd801b748057ce8000010100028046ba8034508057ce80000101000280c64180bb34010001010001801b7481abc37f00017f00017546ba7fabc37f00010110dd7f00017f7ac90154c87f585b014e997fbb347fca808000018000010110dd80000180abc380cb107b00017b00027b10dd011b740157ce0100010100020146ba0134500157ce01000101000201c64101bb3401000101cb10011b7401cb1001cb1001bb340100010100017b10dd7b000101842b7b1b7401cb10012e1601253e01cb107bcb107b2acb7b00017b00010110dd7b00017b2a320110dd0100010110dd01fc8d0100010100010110dd010001012a320110dd01725d01ca800100010100010110dd0100010100017b00017b2a32010000802a3201
=fitting#a408a8ca aec18088 262144 d710800000800001011b740110dd01a1fe012a3201bb3401000001
=next_piece#8f36f281 44c203d5 262144 abc380000080abc301f9e501cb10010000010001011b7401f5780110dd01253e0100020100010100010110dd011b7401000001000001
@./sequence
=Sequence_ended_by#2f8c94bc 4f99c18e 131072 2a3280
=Sequence_new#dbc1f094 4f99c18e 262144 2a3280
=Sequence_takes#5fd37069 5d204aa7 131072 2f4f80
=command#d8ba6373 d44039da 131072 10dd8010dd0100008010dd0110dd0100000110dd0110dd0100000110dd0110dd0100000110dd0110dd0100000110dd0110dd0100000110dd0110dd0100000110dd0110dd0100000110dd0110dd0100000110dd0110dd01000001cb1001cb1001000001000001
=next_stage#2ab4db23 399f3dcd 131072 10dd8000000110dd8010dd0100000110dd8010dd0100008010dd0110dd0100000110dd0110dd0100000110dd0110dd0100000110dd0110dd0100000110dd0110dd01000001cb1001cb1001000001000001
@./taxitty
=Tty_accept_cooked#47aaaaca c28f9123 32768 0001801b74871b748610dd86f080864ec57d76518634508654c885bb34851b748d6bdc8d38b987e0408df1cd850001847ac97d54c885585b0152e18510dd8610dd83992883f0808300017600028310dd830001837ac90154c883585b014e998300017610dd852e10810001817ac90154c881585b01e844810fce8591e48400010110dd840001847ac90154c884585b014e9984000184cb1080457c7c4c117c00018400018500018600017e000286bb3486000080
=Tty_accept_raw#8a0a776f 6f773180 1024 ae8880000101abc3800001010001800001802a3280
=Tty_cancel_read#f6666e3b 4f99c18e 262144 2a3280
=Tty_erase#162d15b7 a6dc939f 32768 121680abc30100010130fd01825180f0807a4ec580d65d800000011d3980
=Tty_finish_line#c584e4de 6e8c7686 131072 abc3802a32011b748095a201f080014ec501562101000001585b01000280abc38000018010dd7a00017a7ac90154c87a585b014e997a585b8043af012a3280
=Tty_interrupt#eff59ab2 0a3eb642 2048 10dd8010dd80f080014ec5806c368000028043af0110dd80ba8a8000018030fd80
=Tty_move_to_end#05a5f50b 15540fbf 65536 10dd8000008056a701
=Tty_press#3f19fad3 065363cf 16777216 10dd8000028010dd80a3b87710dd77992877f0807700016a00027700007700016a1b74800fce805bab8010dd77a3b8765a58760001742a3274
=Tty_press_all#c07ec354 1f66c109 16384 0001801b74840002840001010002847d978374798400028410dd83585b79585b8200018346ba848d2683bb3483000001000080
=Tty_press_any#4455772a cc582c33 262144 10dd8000020100010110dd80585b8010dd67585b6700018010dd8010dd0110dd013e8001000101585b01f0800100010110dd80253e7e00018000028010dd8010dd013e800175c2017d9701000101000080000001
=Tty_press_cooked#c78d60ec 5fadd52b 262144 10dd80f0807a4ec580f11f801b74800002800001010002807d978074798000018000028010dd8010dd76992876f0800100017600027610dd010001017ac90154c801585b014e990100017610dd802e10010001017ac90154c801585b01e844010fce8091e47800016710dd780001787ac90154c878585b014e9978000178cb1080457c7c4c117c00017d00017d00017d00017f00028000007dabc37f2a327200027f3e807f000001abc37f2a320110dd7f2f9f0110dd7f2a327e10dd7a2a320110dd7a2a327a000001000001
=Tty_read#781eabfd 3e09fc7a 16777216 a3b880000001cb10801b7480909d800000802a3277
=Tty_read_any#787a4392 d59dc929 524288 3e8080abc37b00000100007b00037f0000012a327f000001
=Tty_read_raw#7ed573b7 7d6116c4 524288 10dd8010dd7f4c9d7fcb108086767f0002801b747f00007fc9197d00000100007d
=Tty_set_foreground#0526986b d289a101 4096 10dd800000012a3280
=Tty_set_mode#09926bb4 1324eee4 262144 3e808000007b00038054c87c585b78ba8a7c10dd7fba8a7c5c0f7f30fd80000001
=Tty_take_output#82a19f2f 73f65feb 16777216 1b74801b74804d828010dd7a1b7479585b76549f79000080
=Tty_write#c51c1c65 a6ffbb65 262144 10dd80585b7d00017ff57880f080014ec580f11f800ee880585b8010dd80000080000001000001
=cooked_rules#56fd0c2a a6cece4b 65536 93a280b78280000001
=first_due#b89e2943 1ae5ed76 524288 10dd8010dd7f00007f00007b
