@./bench/busy/session
=Session_add#55bedaf9 da3ef51f 4194304 503580000080000001
=Session_add_short_lived#ce3442c4 9783b059 4194304 abc380abc380585b7c585b7fabc380000080000001000001
=Session_add_subtree#5d45f4f7 a84ae2aa 131072 82518010dd80cb10808e3f80abc380000080000001000001000001000071000001
=Session_add_to_cache#5cfef008 50246c2c 131072 abc380abc380000080000001000001
=Session_attach#bad9cd66 d7d74b2e 524288 10dd80abc37f00017f000001abc37b00017babc380abc380abc380abc380000080000001000001000001000001000001
=Session_build#6661dd9c 30b14e9d 1 0001801b7483abc382bb3482000001c1f6800001801b748e10148e8e3f8eabc38eabc38e00018e000001000001000001000001abc380abc3803a2f801b74a0abc3a0bb34a00000013a2f801b749eabc39ebb349e000001000080000001000001000001
=Session_build_graph#47d39150 c37f2a1d 1 0001801b74a08502a0abc3880001880000018251a06ee4a0abc3a0bb34a00000010000010000010001801b74a0abc3a00001a01b74a38251a2bb34a2000001bb34a0000001000080
=Session_build_subtree#998e9f16 9bce47b9 524288 abc3800ccc8000007f585b7c1b74808ef67fabc37fabc37fbb347f00000100000100000100007c000001
=Session_bypass#071fe52d 5385dc79 262144 abc380abc380abc380abc380000080000001000001000001000001
=Session_clean_up#2ce9328b 47b2340f 16777216 0001801b74818b8d7c000080
=Session_detach#5b45865f 7a6b70ed 262144 abc380abc380abc380abc380abc3800001801b7484abc383bb3483000001000080000001000001000001000001000001
=Session_drop_subtree#3477f470 e516f5f7 131072 82518010dd80abc380abc3803e8080000078abc380abc380000080000001000001000001000001000071000001
=Session_edit_once#c448516d 63bb6079 2097152 a9c880cb1080abc37e00017e000001cb107ecb107eabc379000179000001cb107dcb107d1b7479abc377000177000001abc378000178000179000001cb107dcb107dabc379000179000001cb107bcb107babc377000177000001cb107bcb107babc37a00017a000001abc37700017700017b00017b00017d00017d00017e000080000001
=Session_enqueue#26689fd6 af7239a5 262144 abc380abc38010dd80abc380000180000001abc35b00015babc380abc380000080000001000001000001000001000001
=Session_evict#162dcd38 952d5d80 131072 abc380abc380abc380000080000001000001000001
=Session_follow#1adb8da1 1a627800 2097152 abc38010dd80000080000001000001
=Session_join#1bb61878 8b0937b7 2097152 10dd80abc37f00017f000001abc37d00017d10dd80abc380000180000001abc37a00017a000080000001000001
=Session_make_short_lived#809bd7c6 886e07db 1048576 abc380585b7eabc3800001801b7484abc383abc383abc383bb34830000010000010000011b7480abc37e00017e000001abc380ce047c00017c000001abc380000080000001000001
=Session_move_subtree#05fe37b9 08094693 262144 82518010dd80abc38010dd803e8080000064abc380abc380abc380abc380000080000001000001000001000001000070000001000070000001
=Session_pass_through_queue#e715cc56 5385dc79 262144 abc380abc380abc380abc380000080000001000001000001000001
=Session_pick_height#6d2d6657 82655e72 524288 0001801b7481abc381bb347e000080
=Session_pick_node#bc169ade 3c3980c7 2097152 ce7f80
=Session_pick_place#e759306f 930f2302 524288 abc380abc38010dd80000080000071000001000001
=Session_pick_shared#ecfe5e5f 4a2c2457 4194304 6f9480
=Session_put_in_front#c6d10c44 de18e18d 262144 abc380abc380abc380abc380abc380abc380000080000001000001000001000001000001000001
=Session_redirect#19ef2c0d a2316107 65536 825180412980000080000001000001
=Session_release#2ae2b252 9f56ef05 4194304 abc3802a3280000001
=Session_set#cd9ae25b 9f56ef05 16777216 abc3802a3280000001
=Session_touch_cached#01eefe0c 5385dc79 262144 abc380abc380abc380abc380000080000001000001000001000001
=pick_live#299057c2 e8f86459 2097152 00018010dd8100000175c28100008054c87bf0807b00010110dd7b00017b000001
@./core/bags
=Bags_add#16ab32f1 74c4cbe6 524288 10dd80585b7c2ddc7f5faa7400017f61be80585b6da3b870585b6ecacd80
=Bags_allocate#d588506a 4ecfaaa4 131072 10dd8094a87d82497f30fd80
=Bags_class#9733d354 d8267bdd 4194304 01e580c7c680000001
=Bags_count#8d5c4941 61117911 2097152 54dc80
=Bags_discard#dd9711af 9d70243c 65536 9ebd80
=Bags_entry#99701cd1 d9910aa9 524288 a63f8021e4701b7480f0806d9e658000006e000080
=Bags_entry_count#cb7df88c aa553acd 1048576 12168006668030fd6f
=Bags_release#31236cfc cad7507a 65536 a11280
=Bags_remove#5b6ccbd2 15e5a642 262144 3a1b80d8d66e0df80100006e1b74800001801b748310dd83000180bb3481000101000180585b0110dd805de0800000802a327b000001
=Bags_resize#c376207e 6d479f5a 8192 ba8a801b7486497b8561be85585b77a3b878585b74988c85bb34852a3280
=capacity#15443c27 82e32972 2097152 50a980
=following#9d3aa8a8 e93cf398 2048 46ba8000007693a280b78280000001
=home#be3b8e00 7f8ad333 4096 fce680b78280000001
=max_count#6e33c735 72586102 262144 1b74802a32804b7a6d
=remove_hashed#5635619d ad0e37c1 512 585b80d5818110dd7f000001585b7f585b80a3b8831216821b7482cdcb810001821b747ccdcb7b00017c000282000180585b82000080
=start_of#4c8dc290 58e779a9 8388608 755b80
@./core/forest
=Forest_climb_from_referrers#07592d9f 4b19c684 1048576 81eb80cb1082000174c2748235be82cb1082cb1082baff821b7401a0d001dbd301bb348210dd821b74826e578210dd82bb3480a3b8820001800000016e578110dd8100017f585b7d10dd82ff83811b74810001560001813e8081000078000001000080000001
=Forest_free_all_young#74b33b0d bbd4bc24 1048576 495b801b748470178410dd84585b01cad984a3b884585b0128be84585b84647984000184000001000001000001000001000080
=Forest_free_loose#aca71c1f 7236e355 262144 0001801b7486345085d6ba810001811b74862bdd85000181000165000181e84d8510dd85cad98410dd84c93b84c93b019b5f84585b011b7488cad98710dd872082017b5c87000287a3b886514c85585b77000185bb3487000001909d841b74841b7484c93b841b740156e101403901000101cad98410dd84585b01cad984a3b884585b7b28be84585b84647984000184000184000001000001000001000001000001bb34850000010001801b748428be83bb348310dd8000017dbb347f1b748293c28100017f000080
=Forest_is_current#19578079 ed167a37 65536 a3b8802a328028be7a6e5778c7c678000001000078
=Forest_loosen#41e43b69 daaaec8e 2097152 6e578010dd80585b01cad980000180a3b882a27a80e84d809e0e80000001000001000180cad98047c58010dd80c93b80c93b01b2a980000001000001000001000001
=Forest_loosen_orphans#8d0e7d33 bb00d9ff 1048576 000180cb10841b7484345083d6ba7b00017b1b74802bdd8000017b00010100017b10dd83585b616e578310dd83253e8300017a00028310dd83cad980a3b8804e747f000280cad97f10dd7f585b5fcad97f00017fa3b880a27a7ce84d7c9e0e7c00000100000100017fcad97f10dd7fc93b7fc93b5f9b5f7f585b011b7482cad98010dd802082777b5c80000280a3b87f514c7d585b6700017dbb3480000001909d7f1b747f1b747fc93b7f1b740156e101403901000101cad97f10dd7f585b5fcad97fa3b87f585b0128be7f585b7f64797f00017f00017f00000100000100000100000100000100000100000100000110dd82cad9820001821b7483cad98310dd837993811b748100016c0001816e57811b748110dd8010dd7f3e806fcad97dc3a07d00027d00027d00027d00017d585b01cad97dff837d1b747d00016ccad97d00017d1b74825ada81e8b87d00017d000001000001000001bb3480000001000001000181000282cad98210dd82c93b82c93b01a1c88200007b585b81000182000183000001000001bb348300000100007f
=Forest_loosen_out_of_turn#74b06429 9cd1c44d 32 f368801b7490f5789000018000010110dd80dac380000001
=Forest_make_room#bdb8be56 1c668b20 131072 000180a3b8836e5783fb96831e7080cb108100000142e881ff83811b748100017d00018000018100000100000181eb801b7483438c81ff83811b748100017d000180bb3481000001000080
=Forest_orphan_wide_children#652ab6b2 58b1a12c 16 6e578010dd80c93b01c93b800001801b7498cad99810dd982082987b5c010002986e57989e0e98000001bb3498000001000080000001
=Forest_path_to_orphan#bdef41db bcc64eb3 16384 0001801b748810dd886e57881b74880ca28710dd87253e7a000187000287000079cad987ff83871b7487000178000187bb3487000001000001000001000080
=Forest_promote#10713066 408bce49 1048576 0001801b74836e57823058821b748725c187bb34820000011b74836e578210dd82c93b82c93b010001821b7486cad985cd64856e5781a3b881585b7acad981a3b8815c257e000180000281585b6dcea78154c865000165000165000181000001000001bb3485000001bb34820000010001801b7483909d821b74821b7482c93b011b748256e1824039010001011b7482fc6e82585b01bb3482000080
=Forest_reattach#13c3a30c 1af4fd55 131072 6e5780c3a080000280000280000280000180585b77cad980ff83801b74800001016e57800001801b74855ada85e8b880cad980ff83801b74800001010001806e5780158380cb10841b7484345083d6ba700001701b74752bdd7500017000010100017073308310dd83c93b83c93b0181eb831b7488cad98810dd882082017b5c88a3b8886e578710dd87000282cad97ec3a07e00027e00027e00027e00017e585b7800017ecad98210dd8241a301988c82cad98210dd82278901cad982ebcb82cad982cad982ff83821b74820001010001826e5782158382000001000001000001000001000001000001000001000001000287cad98210dd82253e80000180000282cad980000180000001000001000287cad98010dd80000101000180cad98010dd80278901cad980ebcb80cad980a3b880585b75cad980a3b8805c257c00017f000280585b6e000180000001000001000001000001000001000187000187bb3488000001000001871c80000001000001000001000001000001
=Forest_reattach_loose#b4c66ca9 0a958b09 262144 0001801b7486345085d6ba810001811b74862bdd85000181000101000181e84d8510dd850001851b7486cad98610dd86bb3483a3b886000183000001cad98510dd85000184585b8010dd860001857993841b74840001010001846e578410dd8400017ba3b885585b7b000185000001000001bb3485000001000080
=Forest_repair#55f45c62 aefd4431 2097152 1b74805de078585b0110dd80585b7e6e5780a3b8804e747b000280cad97f00017f1b7480cad98010dd807993801b74800001560001806e57801b748010dd7d10dd7d3e807dcad97fc3a07f00027f00027f00027f00017f585b01cad97fff837f1b747f000156cad97f00017f1b74845ada84e8b87f00017f000001000001000001bb347b00000100000100017900027f00027f585b0100007f0000012a327d000001
=Forest_replace_young_link#0990e2a8 56fa002b 131072 6e578010dd80208201181a8010dd800000015de0806e578010dd80cad980cad9807d9780000001000001000101000180000001cad980d2fc80000280cad980000180000001cad901a3b801585b01cad901a3b8015c2501000101000201585b01000101000180000001000001000280e32f80cad9801b7480000101585b800000800000010000015de0016e5701c3a001000201000201000201000101585b01000101000001000001000001000001
=Forest_rescue#c6d323a5 4b42d06d 131072 cb1080cb108075698000017a0001801b74836e578210dd82253e82000166000282cad982103082000001bb348200000181eb801b74866e578610dd86253e86000180000286cb108600016cebff86cb1086cb1086baff861b7401a0d001dbd301bb348610dd86cad986a3b8865c2580000185000286409f71e7d086585b7e000001bb34860000012a3280000001000001
=Forest_rescue_along_lead#5a40dcd4 3be8d448 16384 abc380a3b879ff83791b74790001010001793e80790000790001691b746e70176e10dd6ec93b6ec93b0114006ecad96e10dd6e253e6e00010100026ecad96e10dd6e585b6e00000100016e0000010000016e576910dd69253e69000101000269000269585b69000169585b01000069000001000080
=Forest_rescue_by#e0d0d68a eec5cb76 65536 6e578010dd80ff837f1b747f00010100017fabc37f585b7f00010100017fff837b1b747b00015f00017bcad97babc37b000101cad97bc3a07b00027b00027b00027b00017b585b74cad97bff837b1b747b00015f6e577b00017b1b74805ada80e8b87b00017b00017b000080000001000001000001000001000001
=Forest_rescue_by_lost_children#59eab62e d4f88acb 128 c19f801b7496b7c696a3b8965c2590000195000296cad98210dd82c93b82c93b010001821b7487cad98610dd86cb1086000101c2748635be86cb1086cb1086baff861b7401a0d001dbd301bb348610dd860ca28610dd862082017b5c860002866e578410dd84253e8400017a000284585b7a000001bb3486000001000001000001000001000001000196000001000080
=Forest_rescue_from_below#6bc5396a 78d42397 131072 10dd8000007c1b747f00010100027f0001011b747f00017fe5a66a10dd7f82516a00010100006a00007f
=Forest_scan_leads#27c3565d 8894af4e 128 0001801b7482c06d821b7480f0808000010100018081eb801b749270f692000180ebff92cb1092cb1092baff921b7401a0d001dbd301bb349210dd922acb92585b8e10dd92000080
=Forest_search#6f9d5355 b7fe3e60 1048576 6e57809e0e803e80811b748012167d00017b585b7d000280585b01000080a6137c000001
=Forest_set_rank#aead4ef8 6c3b866d 1048576 6e5780b50080cb1080000101000080000001
=Forest_set_rarer_link#16f731e7 75b7a586 1048576 6e578010dd80e1267d6ef07d0000017b5c7fffcf80585b8010dd8000010100028000028010dd7f6e577f10dd7fcad97fcad97f7d977f00000100000100010100017f000001cad98010dd8041a37d988c7fcad98010dd8027897dcad97febcb7fa3b880000280cad97f00017f0000016e577ca3b87c585b74cad97ca3b87c5c257400017c00027c585b0100017c000180000001000001a3b880000280cea77c54c85e00015e00015e00017c000280e32f7dcad97d1b747d000101585b7d10dd7dcad97d00017d1b74822bdd8100017d00010100017d00017d000001000001a3b87f514c7c585b0100017c00017f000080000001000001000001000001
=Forest_try_arrivals#80bf8711 de1bfcea 1024 630e801b7486cb108600017cc2748635be86cb1086cb1086baff861b7401a0d001dbd301bb348610dd86abc3863e8086000079bb3486000001000080
=Forest_try_climb_to_root#c9168a9b 5d30fca1 2097152 81eb801b748173308110dd81c7c6801b747f0000761b747f2a325f75a17f3e807e000074cad97fff837f1b747f00017200017f00017f000001000001000079
=Forest_try_detour#e1d68499 5a180bea 1048576 0001801b74826e578210dd82ff83801b748000016d0001800001801b7483e32f8310dd837d977e1b7482000172cad982ff83821b7482000175000182bb348200000100000100017e000280000176bb348000000100018010dd80ff83761b747600016d000175cad976abc3760000016e5776cad9761b7476011475c3a075000275000275000275000175585b65cad975ff83751b747500016dcad9750001751b747a5ada7ae8b875000175000001000001000001000076000001000001000001000080
=Forest_try_referrer#2e7433f3 9f105af2 8192 57aa80ff837f1b747f00010100017f3e807f2a327300007f00007b
=Forest_try_reorder#0762a16b 96ba1c38 1048576 10dd80000001e32f806e5780ff83801b748000016e000180a3b8806e577e23267eca9678000178000001cad97d10dd7d00017d585b7900000100000197797f000280cad97dcad97d10dd7d00010195b87da3b87fa8ee7ddef77d0000011b747d00017c2cfe7100017d000080000001000001000001000001
@./core/graph
=Graph_add_cell#c42b7b22 1b2db70f 262144 e81c80
=Graph_apply#22a58b58 510adf5a 524288 6e578044708010dd7f585b6d00028010dd7d585b6c00028092977f585b7dcad980000080000001000001
=Graph_arrival#ef9ab2d5 3b0d8f8a 8192 abc380f11f801b7480000080000079000001
=Graph_change_bag#8277e5b4 6313707e 524288 6e578010dd80585b7b82517f43af7100017f00017f000080000001
=Graph_discard_bag#a19fc74a ca1fa2cf 65536 decc80a3b880cad980585b80000001000080000001
=Graph_drop_support#c884c877 6620de2c 65536 6e5780cad980cad980a3b880585b76cad980a3b8805c257c00017f000280585b68ff83801b74800001796e57800001801b74855ada844e8580000080000001000001000001000001000001
=Graph_has_spare_link#f59ac2ab 2cce3e5d 65536 ff83801b7480000101000180909d801b748010dd8010dd7f9f8a0110dd01c93b01c93b011b7401cad90110dd01f27a01181a012a320100000100000110dd7fc93b7fc93b0100017f1b7482cad98110dd810f8401181a813e808100007dbb348100000100007c00007d
=Graph_next_older_referrer#acda154e 4cfbbdb4 1048576 9aed80000180af4a8061247f8e3f7f00007f00000100007c000001
=Graph_note_arrival#7d5c544a 482d062b 4096 6e5780ba668054c876000176000176000080000001
=Graph_remove_all#5b54fe85 32fb5676 1 b70b801b74a5b7c6a50001a4909d9f1b749f1b749fc93b9f1b740156e10140390100010100019f28bea5585ba56479a500019f0001a500000130fd80
=Graph_trim_arrivals#edaade99 55065405 1024 abc3800001800001801b7480abc3803e8080abc3771b7477f08077000101000177bb3477000080
=Graph_unlist_departures#4c311b05 1c3e1b6f 1048576 0001801b74846e5783cad983c3a083000282000282000282000182585b7a000183000001bb3483000080
=Graph_update_bags#5c7ad85a b4a98213 1048576 0001801b7481c6417f000080
@./core/heap
=ObjectHeap_check_slot#392a9f41 74fc9ed3 16777216 abc380cb10801b7480000080000001000001
=ObjectHeap_handle#611556de 33c49520 4194304 909d801b74801b7480c93b801b747756e177403901000101000080
=ObjectHeap_handle_or_none#161868e7 d289a101 4194304 10dd8000007a2a3280
=ObjectHeap_has#0ccfc8eb c9ee9cbc 33554432 909d801b74801b7480c93b7e1b747e56e17e403901000101fcdf80
=ObjectHeap_insert#6a03853f 2a182b62 4194304 cb1080a3b8806c367700018012165b4e745bdef75bd46d5bdd4a5b0002801b7480585b01cb1080cad980585b6962c480585b776e5780c25c80000001585b5b93a280b78280000001000001
=ObjectHeap_link#f924f34a a0f73914 16777216 abc38010dd80abc3800001800000015de080cb107e4b0e7ea3b87e585b735de07e6e577c10dd7ccad97ccad97c7d977c00000100000100017600017c000001cad97ed2fc7e00027ccad97b00017b000001cad979a3b879585b6fcad979a3b8795c2570000179000279585b0100017900017c00000100000100017e00017e0000010000010000016e577d10dd7d5de07d585b78cad97d10dd7d0f84017b5c7d10dd7d00017400027d00020110dd01cad90110dd01cad901cad9017d9701000001000001000101000101000001cad97d10dd7d00010100017dcad97d10dd7d278901cad97debcb7da3b87d00027ccad9010001010000016e577ca3b87c585b74cad97ca3b87c5c257600017c00027c585b6700017c00017c000001000001a3b87d00027ccea77c54c86000016000016000017c00027de32f7acad97a1b747a000176585b7910dd7acad9750001751b747a2bdd7a00017500016400017500017a000001000001a3b87b514c7a585b6400017a00017b00017d10dd8070f677cdcb77000080000001000001000001000001000001000001000001
=ObjectHeap_live_id#f9cf28bf 65965512 33554432 3e8080000080000001
=ObjectHeap_root#330c3226 a9427a37 524288 abc380909d80000001a9b98081eb016e57800001801b74852bdd85000180000101cea78054c8630001630001630001806e57801b7480fd0e80000180000001585b01000080000001000001
=ObjectHeap_root_count#0157e368 f1c34f1a 8388608 abc3806e57801b7480c93b80efca01000080000001000001
=ObjectHeap_slot_count#0f4c423d 33d2b077 16777216 abc3806e578010dd80c93b80c93b74000080000001000001
=ObjectHeap_target#185bc572 fa05a59b 4194304 abc3806e578010dd80e126016ef0010000017b5c80ece280000001000001
=ObjectHeap_unroot#5c8bb5c6 e3a554c0 4194304 abc38010dd80000001f3918096c852585b525de080f3917f585b7b6e57801b74803e800183a7800001801b7480cad980a3b88000017f0ca27bcad97b1b747b000101585b7b00017b10dd8070f67bcdcb7b000080000001000001000001000001000001000001000001
