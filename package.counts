@./bench/typists
=Typist_add_booking#22cd768b 2086a388 131072 9a28807ad977abc3804e3976abc38038117b00017f0001801b748ccb108c10dd7f10dd7f43af7babc38c1b7485abc385000181d78284000185bb348c000080
=Typist_keys_left#e0ba67f2 b8fe6473 16777216 42c980
=Typists_finish#8fe305e8 ab0f3be7 1 0001801b74905d11901b749bbb349bbb3490000080
=Typists_plan#ab4b0ea0 872d16dd 512 0001801b749e4fa79e585b93585b9e000080
=Typists_start_task#96ad7716 68e9fc84 262144 6e5780abc37d43af72121680abc37f585b7c585b7e00017f1b7487403087d7827f585b7d000180000080
=Typists_take_turn#9f1da10e 0265b434 16777216 e66080cb107400016aaaff8010dd6dd15a6910dd6c585b6c585b6500016c12166e585b6dfe696c988c80a6b98081eb7c000080
=add_letters#490f9818 e4655115 2097152 0001801b7485403085000080
=booking_text#c6f45215 258ea292 131072 fd0980585b79000180cb1084cd71840001830001841b7488540c870001860001871b7484bb3483000080
=hash#a4070518 cc39ad25 1048576 0001801b748ca96a8c000080
@./control_sequence
=is_parameter#ec4abf4a ab021bcf 524288 cb1080cdcb7f000080
=may_follow#5177633e 07d07ae9 524288 10dd80fcdf012a3280
@./input
=Input_clear#5a904780 61716262 2048 1b748077b401d75e80000101bb348083f58033f880000080
=Input_extend#60475ffe daa98b1d 4096 54c880585b0182c780
=Input_finish_line#74adb92b a65130a4 131072 10dd80f0808077b47693a280226080000101bb348083f58033f801000080000001
=Input_has_line#8ac69445 580693b2 2097152 c7c680
=Input_new#ab9bebed 64b71baa 256 ec2880000101bb348083f58033f880000080
=Input_push#ecd25787 0f0d5727 262144 10dd80585b01430180
=Input_read_line#9d300362 9d37a5b2 131072 62cf8000018044e77a31bc8054c880585b76000180cb1080cb1080226080000101bb348083f58033f880000080000001000001
=Input_read_raw#cb6cab5c 3a6965bf 262144 e5678000018044e701d75e80000101bb348083f58033f880000080
=Input_room#dcb5c5be 1c401505 131072 a0a380000101bb348042c980
=Input_set_rules#34fad838 b2e30e4f 262144 d75e80000101bb348083f58033f880000080
=Input_truncate#40f72826 ddb0f0f7 32768 f9e580
=Input_typed#145fb4a7 00000000 1048576 000080
=Input_typed_size#9292d06b b8fe6473 32768 42c980
@./job_text
=fitting#14cbd5e7 8ee2e771 262144 d71080000080abc30110dd01a1fe01842b011b7401cb10012e1601253e013e80011b7401cb10012e1601253e01000001bb3401000001
=next_piece#7db73a30 44c203d5 262144 abc380000080abc301f9e501cb10010000010001011b7401f5780110dd01253e0100020100010100010110dd011b7401000001000001
@./keys
=action#fe1e6ddb a256f900 131072 000b8000007f00000100007700007a000075000073000001000001000078
=character_size#decee004 2775c6c6 131072 cb1080cb107e00007bcb1080cb107d00007dcb107ecb100100000100007e
=continues#5badcbd2 e50e9e06 32768 10dd8010dd7fcb1001cdcb0100000110dd8010dd7fcb1001cdcb0100000110dd8010dd7fcb1001cdcb0100000110dd8010dd7fcb1001cdcb01000001cb1080cdcb80000080
@./last_line
=LastLine_remember#bbeda267 5b636691 131072 10dd80000001f12980
@./line
=Line_add_character#3785df01 39bab021 32768 36e3801b74830ca581cb1080cb1080cb1080cb108010dd8010dd8010dd80cb1080cb107fcb1080cb107fcb1080cdcb0100018000018000018000028010dd80253e010001808e5280202680000080
=Line_capacity#d8c483ce 00000000 65536 000080
=Line_character_before#36feae89 4df5ba71 262144 f08080cb10808e3f80f08001000080000001
=Line_clear_from_screen#bfe1b6b2 e2952465 8192 cae58082eb8086b9800001807ac90154c880585b010001801b7488306b88bb3488c47080000001000001
=Line_clear_size#d5e20328 3f9801ec 262144 f4f480
=Line_echo#5267c56e 0476e554 262144 f11f80cb108000017f10dd7b102376cb107acb107a10dd7a7beb0110307acb107d70f67dcb107d1b747cbb347c10dd7abd7c7a77b47a00017110dd7a70f67affa17a000001dadf7100017a000580cad97f00010110dd7f00017f7ac90154c87f585b014e997f00017fcad9760001767ac90154c876585b014e9976585b011b747adb137486b97400016e7ac97454c874585b010001741b7474306b74bb3401bb347400000100027a585b7acad97100017110dd6b00016b7ac90154c86b585b014e996b00017100017a000080000001
=Line_redraw_size#dfa0e27a 5fc6c341 262144 084c80
=Line_retype#42b272bb fa80e213 8192 0001801b748acb108aabc37c00017c71fc8a1b748a1be57dcb107d00010110dd7d102301cb107dcb107d10dd7d7beb0110307dcb107e70f67ecb107e1b747abb347a10dd7dbd7c7a77b40100017d10dd7dcb1001ffa10100000176ac7d00017dbb347d585b8a30fd80
=Line_run_before#75ba1858 f072a792 65536 0001801b7484abc384253e83a3b884000080
=Line_start_after#db3dbf19 14270b3e 65536 ca808000018000010110dd802a32802a3201
=Line_start_at#331dc45e 00000000 524288 000080
=Line_start_of#ae159286 210074fb 32768 00048010dd7b0000011b747b6f947b0000011b9e7f00007a000001
=Line_width#a1b71dd5 057ad1ed 524288 9dac80b78280000001
=Line_width_at#def53e4c 475cb8ac 262144 ecd580000080cacd78
=Line_width_between#a6a0c86a c30be69a 262144 0001801b748141eb7d000080
=Line_width_from#c48c0274 a353b1c4 262144 10dd802a32802a3279
=may_join#1e919e62 e09f52c3 4096 10dd801b7401000080abc3011a7001000001
@./line_sizes
=LineSizes_pop#8b66616d 0efcf5a7 4096 000180cb108212d98223bf803ae580f49b82287c801b7480bb3480000001
=LineSizes_push#ada05adb 224a07cd 4096 b9e080
=after#a7bb28f0 cef78f20 32768 e777800000803d5801b78201000001
@./output
=Output_back_up#d6afc188 4f99c18e 16384 2a3280
=Output_blank_ahead#3a95a0ad 62aef67a 8192 30fd80
=Output_drain_buffer#4a48b8eb 77c4d73a 524288 10dd800001807ac901e56780000180000080
=Output_extend#3006d50c 105bfa5a 524288 10dd8000017d7ac97f54c880585b0182c780
=Output_push_control#ff1b0186 3d2cea59 2048 b0cd8000018010dd010001017ac90154c801585b014e9901000080
=Output_repeat#e47c75ea 105bfa5a 16384 10dd8000017e7ac97e54c880585b0182c780
=Output_show_interrupt#0a1308fb 2635b8aa 2048 abc38000010110dd800001017ac98054c880585b014e9980000080
@./sequence
=Sequence_ended_by#2f8c94bc 4f99c18e 131072 2a3280
=Sequence_follow#76f58c1e 62aef67a 4096 30fd80
=Sequence_is_started#0363bb4b f0e05795 524288 22f780
=Sequence_new#dbc1f094 4f99c18e 262144 2a3280
=Sequence_takes#5fd37069 5d204aa7 131072 2f4f80
=command#d8ba6373 5c63e65b 131072 10dd8010dd0100008010dd0110dd0100000110dd0110dd0100000110dd0110dd0100000110dd0110dd0100000110dd0110dd0100000110dd0110dd0100000110dd0110dd0100000110dd0110dd0100000110dd0110dd0100000110dd0110dd01000001cb1001cb1001000001000001
=next_stage#2ab4db23 399f3dcd 131072 10dd8000000110dd8010dd0100000110dd8010dd0100008010dd0110dd0100000110dd0110dd0100000110dd0110dd0100000110dd0110dd0100000110dd0110dd01000001cb1001cb1001000001000001
@./taxitty
=Tty_accept_behind_output#2d7a48f4 1ca4f626 131072 10dd800002800000741b748010dd80f0807b4ec57ff11f8010dd8010dd77992877f0800100017700027710dd010001017ac90154c801585b014e990100017710dd802e10010001017ac90154c801585b01e844010fce8091e47900016810dd790001797ac90154c879585b014e9979000179000179000179000180000080000001
=Tty_accept_character_byte#ea7e9e26 32c9d6d0 65536 10dd800002807d97800002801b74803e808000007625048010dd80f080014ec580562180000001a598807d977d585b7e000280ffce80da0c7e3e80801b74807d978010dd8075c2801aff7d78fb7ecb107e00010110dd7e102301cb107ecb107e10dd7e7beb0110307ecb107f70f67fcb107f1b747cbb347c10dd7ebd7c7c77b40100017e10dd7ecb1001ffa10100000176ac7e00017e00017e000180ef6901585b010001010002802acb7e1b747e7d977e00017e000180000080
=Tty_accept_cooked_run#e4afd5f2 5565e04d 32768 0001801b74861b748610dd86f080864ec57d76518634508654c885bb34851b748d6bdc8d38b986e0408df1cd850001847ac97d54c885585b0152e18510dd8610dd83992883f0808300017600028310dd830001837ac90154c883585b014e998300017610dd852e10810001817ac90154c881585b01e844810fce8591e48400010110dd840001847ac90154c884585b014e998400018400018500018600017f000286bb3486abc37fbb3479000186000080
=Tty_accept_raw_run#aa6ff4fd 6f773180 1024 ae8880000101abc3800001010001800001802a3280
=Tty_accept_whole_character#e99d2060 5af831a9 32768 abc38010dd80a1fe7a10dd7af0807a4ec50176517a00007f61f97a1b747c1be57bcb107b00010110dd7b102301cb107bcb107b10dd7b7beb0110307bcb107c70f67ccb107c1b7478bb347810dd7bbd7c7877b40100017b10dd7bcb1001ffa10100000176ac7b00017bbb347b2a327a000077
=Tty_act_mid_character#b8c0e3aa 932c0439 4096 10dd80f0807d4ec57fe6ae80abc30175c2802f9f7d10dd7ff080794ec57f55f57f75c2011b74017d970100010100007f000001
=Tty_act_on_cooked_key#98fc3e8b 9553b2ac 131072 10dd80f0807a4ec580f11f803e8080000001000280abc3802a3201abc3802a327300028010dd802f9f7810dd802a327f10dd7b2a320110dd7b2a327b000001000001
=Tty_cancel_read#f6666e3b 4f99c18e 262144 2a3280
=Tty_cursor#f45e9f1a f3dafb46 524288 64d680b78280000001
=Tty_erase#162d15b7 75e0e404 32768 121680abc30100010130fd01825180f0807a4ec580d65d80000001b56e8086b98000017a7ac98054c880585b010001801b7485306b85bb3484502780000001
=Tty_finish_line#c584e4de 83cb3f19 131072 abc3802a32011b748095a201f080014ec501562101000001585b01000280fd098000018010dd7a00017a7ac90154c87a585b014e997a585b8043af012a3280
=Tty_give_up_character#66e81392 ad5fd359 4096 abc3803e808043af01000080
=Tty_half_typed#3af292af 52a0584b 1048576 10dd802a327d00007f
=Tty_insert#36d5ab4b 3dc2e2ef 16384 3e80802a3201e1c6802a320149ce802a32011b74803e8080ffce7dda0c7a3e807d1b747d7d977d10dd7d75c27d1aff7878fb7dcb107d00010110dd7d102301cb107dcb107d10dd7d7beb0110307dcb107d70f67dcb107d1b7478bb347810dd7dbd7c7877b40100017d10dd7dcb1001ffa10100000176ac7d00017d00017d00017def6901585b0100010100027d2acb7d1b747d7d977d00017d00007d1b747f2a3201f3e57f6f947f000001
=Tty_insert_unseen#2ad121e1 d44ce9af 32 c77a801b74851be585cb108500018010dd84102301cb1084cb108410dd847beb01103084cb108670f686cb10861b7483bb348310dd84bd7c8277b48000018310dd84cb1080ffa18000000176ac83000184bb3485000080
=Tty_interrupt#eff59ab2 7efa924d 2048 10dd8010dd80f080014ec58006b78000028043af0110dd80ba8a8000018004ab80
=Tty_is_rest_of_refused#ac1aad3c c938b160 16384 1b7480cb1001cdcb01000001000080
=Tty_mid_character_size#2693bbf4 ac60a5f7 4096 10dd80feab01188680
=Tty_move_to_end#05a5f50b 62539e5f 65536 10dd8000008075c2011b74017d97018fba01
=Tty_press#3f19fad3 e4ce1335 16777216 10dd8000028010dd80a3b87710dd77992877f0807700016a00027700017700016a1b74800fce8025d18010dd77a3b876b1e876000174000170000280000080cb1074585b71585b730002740000712a3273
=Tty_press_all#c07ec354 e035edc8 16384 0001801b748400028400017b0002847d978374798400028410dd83585b79585b8300018346ba840002839f8c83abc382bb3483000001000080
=Tty_press_without_shortcuts#7db8a3cf efdb0287 131072 10dd80000201000101585b8000028010dd8010dd753e807575c2751b74757d977500017510dd8010dd0110dd013e8001000101585b01f0800100010110dd80253e7f000180000080
=Tty_read#781eabfd 3e09fc7a 16777216 a3b880000001cb10801b7480909d800000802a3277
=Tty_read_raw#7ed573b7 7d6116c4 524288 10dd8010dd7f4c9d7fcb108086767f0002801b747f00007fc9197d00000100007d
=Tty_read_without_shortcut#843e001c d59dc929 524288 3e8080abc37b00000100007b00037f0000012a327f000001
=Tty_remove_unshown#4692f98e 123b6aeb 32 21c8801b74807d9780627680f13e801b74851be584cb108400018010dd83102301cb1083cb108310dd837beb01103083cb108570f685cb10851b7483bb348310dd83bd7c8277b48000018210dd83cb1080ffa18000000176ac82000183bb3484000080000001
=Tty_room_for_text#2859fc40 ce25bdd3 16384 76ce80
=Tty_room_in_line#70fbcce3 3dcfbfc0 16384 853d80
=Tty_route_by_mode#dc7106c4 7b135484 131072 10dd801b74802a327610dd802a328010dd682a3268000001
=Tty_set_foreground#0526986b 1e52625c 4096 10dd8000000130fd80
=Tty_set_mode#09926bb4 cfb49fa9 262144 3e808000007b75c2801b74807d978000038054c87c585b78ba8a7c10dd7f1b747c585b01ba8a7c5c0f7f2a3280000001
=Tty_show_strays#2056981e 51babe9e 4096 3e80801b74807d97802a3280
=Tty_starts_unshown#c21ba9c4 9703be6e 16384 121680e6ab7b00007f
=Tty_take_output#82a19f2f 73f65feb 16777216 1b74801b74804d828010dd7a1b7479585b76549f79000080
=Tty_unshown_bytes#4a2c6fa1 eebf0277 4096 317780
=Tty_write#c51c1c65 b1ac4aea 262144 10dd80000180f13e66fd0980f080014ec580282a80f080014ec58010dd80585b80000101c83d8010dd80f080014ec58010dd80585b80000101942c801b748254c882000101f0808210dd821b748254c882000101f080823e808200017f1b748010dd80585b7d00017fabc380585b75a59880585b01000180abc38112e37f00010110dd7f00017f4ec50154c87f585b014e997f3f7e7fabc38000017df0807f6912801b747d57ce7d00010100027d46ba7d34507d57ce7d00010100027dc6417dbb340100017f2acb8000018000010110dd8000018010dd80abc380585b750001801b7401a3b801a3b80100010110dd011b740157ce0100010100020146ba0134500157ce01000101000201c64101bb3401000101cb10011b7401cb1001cb1001bb340100010110dd01000101abc301cb1001cb10012acb0100010100010110dd010001012a320110dd0100010110dd01fc8d0100010100010110dd010001012a320110dd01725d01ca800100010100010110dd010001010001012a32010001010001010001012a320171fc801b7480345001000101f08001bb340100018010dd8000018075c2661b74667d976600016610dd80000080000001
=cooked_rules#56fd0c2a a6cece4b 65536 93a280b78280000001
=first_due#b89e2943 1ae5ed76 524288 10dd8010dd7f00007f00007b
@./unfinished
=Unfinished_forget#18e76aca 00000000 8192 000080
=Unfinished_text#e3cf4caf 00000000 1048576 000080
