{"workshop":{"formats":[[1,{"name":"TIFF","standing":"current","successor":2}],[2,{"name":"JPEG 2000","standing":"current","successor":1}],[3,{"name":"JPEG","standing":"current","successor":8}],[4,{"name":"PDF","standing":"current"}],[5,{"name":"DjVu","standing":"obsolete","successor":4}],[6,{"name":"ALTO","standing":"current"}],[7,{"name":"EPUB","standing":"current"}],[8,{"name":"WebP","standing":"current"}]],"conversions":[[1,{"name":"Verified copy","reads":[],"effects":{"resolution":"keep","color":"keep","detail":"keep","margins":"keep","text":"keep","contents":"keep"},"least_resolution":0,"is_available":true}],[2,{"name":"Pack without loss","reads":[1],"writes":2,"effects":{"resolution":"keep","color":"keep","detail":"keep","margins":"keep","text":"discard","contents":"discard"},"least_resolution":0,"is_available":true}],[3,{"name":"Unpack to TIFF","reads":[2],"writes":1,"effects":{"resolution":"keep","color":"keep","detail":"keep","margins":"keep","text":"discard","contents":"discard"},"least_resolution":0,"is_available":true}],[4,{"name":"Crop and straighten","reads":[1],"writes":1,"effects":{"resolution":"keep","color":{"reduce":3},"detail":"keep","margins":{"reduce":2},"text":"discard","contents":"discard"},"least_resolution":0,"is_available":true}],[5,{"name":"Shrink for the web","reads":[1,2],"writes":3,"effects":{"resolution":{"reduce":2},"color":{"reduce":3},"detail":{"reduce":2},"margins":{"reduce":2},"text":"discard","contents":"discard"},"least_resolution":0,"is_available":true}],[6,{"name":"Make thumbnails","reads":[3],"writes":3,"effects":{"resolution":{"reduce":1},"color":{"reduce":3},"detail":{"reduce":1},"margins":{"reduce":1},"text":"discard","contents":"discard"},"least_resolution":0,"is_available":true}],[7,{"name":"Upscale to TIFF","reads":[3],"writes":1,"effects":{"resolution":{"pad":5},"color":{"pad":4},"detail":{"pad":3},"margins":"keep","text":"discard","contents":"discard"},"least_resolution":0,"is_available":true}],[8,{"name":"Recognize text","reads":[1,2],"writes":6,"effects":{"resolution":"discard","color":"keep","detail":"keep","margins":"keep","text":"add","contents":"discard"},"least_resolution":3,"is_available":true}],[9,{"name":"Bind as searchable PDF","reads":[1,2],"writes":4,"effects":{"resolution":{"reduce":3},"color":{"reduce":3},"detail":{"reduce":2},"margins":{"reduce":2},"text":"add","contents":"discard"},"least_resolution":3,"is_available":true}],[10,{"name":"Build an e-book","reads":[6],"writes":7,"effects":{"resolution":"discard","color":"keep","detail":"keep","margins":"keep","text":"keep","contents":"add"},"least_resolution":0,"is_available":true}],[11,{"name":"Encode as DjVu","reads":[1],"writes":5,"effects":{"resolution":{"reduce":3},"color":{"reduce":1},"detail":{"reduce":1},"margins":{"reduce":2},"text":"add","contents":"discard"},"least_resolution":0,"is_available":false}],[12,{"name":"Move DjVu to PDF","reads":[5],"writes":4,"effects":{"resolution":"keep","color":"keep","detail":"keep","margins":"keep","text":"keep","contents":"keep"},"least_resolution":0,"is_available":true}],[13,{"name":"Rasterize pages","reads":[4],"writes":1,"effects":{"resolution":{"reduce":4},"color":"keep","detail":"keep","margins":"keep","text":"discard","contents":"discard"},"least_resolution":0,"is_available":false}],[14,{"name":"Encode as WebP","reads":[1,2,3],"writes":8,"effects":{"resolution":{"reduce":2},"color":{"reduce":3},"detail":{"reduce":2},"margins":{"reduce":2},"text":"discard","contents":"discard"},"least_resolution":0,"is_available":true}]]},"holdings":[{"id":1,"name":"Ashcombe Herbal, 1597","origin":{"captured":{"format":1,"levels":{"resolution":5,"color":4,"detail":3,"margins":3,"text":0,"contents":0}}},"is_master":true,"condition":"intact","requirements":{"levels":{},"needs_corrections":true}},{"id":2,"name":"Vault copy","origin":{"made":{"source":1,"conversion":2}},"is_master":true,"condition":"intact","requirements":{"levels":{},"needs_corrections":true}},{"id":3,"name":"Cropped pages","origin":{"made":{"source":1,"conversion":4}},"is_master":false,"condition":"intact","requirements":{"levels":{},"needs_corrections":true}},{"id":4,"name":"Web images","origin":{"made":{"source":3,"conversion":5}},"is_master":false,"condition":"damaged","requirements":{"levels":{},"needs_corrections":true}},{"id":5,"name":"Thumbnails","origin":{"made":{"source":4,"conversion":6}},"is_master":false,"condition":"damaged","requirements":{"levels":{},"needs_corrections":true}},{"id":6,"name":"Exhibition master","origin":{"made":{"source":4,"conversion":7}},"is_master":true,"condition":"intact","requirements":{"levels":{},"needs_corrections":true}},{"id":7,"name":"Proofread text","origin":{"made":{"source":3,"conversion":8}},"is_master":false,"condition":"intact","hand_work":{"part":"text","note":"Black-letter type proofread by volunteers"},"requirements":{"levels":{},"needs_corrections":true}},{"id":8,"name":"E-book","origin":{"made":{"source":7,"conversion":10}},"is_master":false,"condition":"intact","requirements":{"levels":{},"needs_corrections":true}},{"id":9,"name":"Harbour Gazette, 1851","origin":{"captured":{"format":1,"levels":{"resolution":4,"color":2,"detail":3,"margins":2,"text":0,"contents":0}}},"is_master":true,"condition":"not_kept","requirements":{"levels":{},"needs_corrections":true}},{"id":10,"name":"Reading room edition","origin":{"made":{"source":9,"conversion":11}},"is_master":false,"condition":"intact","requirements":{"levels":{},"needs_corrections":true}},{"id":11,"name":"Browsing images","origin":{"made":{"source":9,"conversion":5}},"is_master":false,"condition":"intact","requirements":{"levels":{},"needs_corrections":true}},{"id":12,"name":"Preservation master","origin":{"made":{"source":11,"conversion":7}},"is_master":true,"condition":"intact","requirements":{"levels":{},"needs_corrections":true}},{"id":13,"name":"Chart of the Sound, 1788","origin":{"captured":{"format":1,"levels":{"resolution":5,"color":4,"detail":3,"margins":3,"text":0,"contents":0}}},"is_master":true,"condition":"intact","requirements":{"levels":{},"needs_corrections":true}},{"id":14,"name":"Restored chart","origin":{"made":{"source":13,"conversion":4}},"is_master":false,"condition":"damaged","hand_work":{"part":"image","note":"Torn folds rejoined by a conservator"},"requirements":{"levels":{},"needs_corrections":false}},{"id":15,"name":"Catalog image","origin":{"made":{"source":14,"conversion":5}},"is_master":false,"condition":"intact","requirements":{"levels":{},"needs_corrections":false}},{"id":19,"name":"Restored chart (remade)","origin":{"made":{"source":13,"conversion":4}},"is_master":false,"condition":"intact","requirements":{"levels":{},"needs_corrections":false},"replaces":14},{"id":16,"name":"Tide Tables, 2004","origin":{"captured":{"format":4,"levels":{"resolution":5,"color":3,"detail":3,"margins":2,"text":2,"contents":2}}},"is_master":true,"condition":"intact","requirements":{"levels":{},"needs_corrections":true}},{"id":17,"name":"Page images","origin":{"made":{"source":16,"conversion":13}},"is_master":false,"condition":"intact","requirements":{"levels":{},"needs_corrections":true}},{"id":18,"name":"Reading copy","origin":{"made":{"source":17,"conversion":9}},"is_master":false,"condition":"intact","requirements":{"levels":{},"needs_corrections":true}}]}
