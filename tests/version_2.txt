no samples, limit 2, turn size 7 | 0 | 0 | c40c8150 | AoDW1uL2qA==
one sample, limit 2, turn size 65535 | 1 | 0 | 40701d50 | AoHABtmMdTLxw3kdHKgGzA==
60 Hz, limit 0, turn size 16 | 74 | 0 | cb462812 | Asqf8bmc2imCZXlTXr6E+24LB6ZLB/k6Y+K39gcjbCVum4+MsSK4JFpO5pRJ8ATWEhpGTVmQ6uUGDxT9fflBecSI6DISMkMSuTaL20QjVjwJOg==
60 Hz, limit 2, turn size 10 | 79 | 5 | 1ea961fe | As/Z8bmelZNb0uIUY58E6eRWZ2nYPOP2EQdg/+GRvNC1xLNgqYC08rMpHRIMYqacpRlB9V1PtKdOehwCT1oyBjjG
60 Hz, limit 5, turn size 1 | 88 | 0 | ffaaa4a0 | AthYeNzT1JUSyuhRqawE/kaZOrmgSDV7h+nJCNJxc/7ORzDPzlkq3BVOicsHg53FoxI7afjyqrMeVom++McCzqOHCrryC0ePLIQwBzGoO35Psgz/
60 Hz, limit 50, turn size 17 | 79 | 2 | 45adfb25 | As8MkPG5n4kbCe9sW4tuHtEQKiXLJmtvd8LVWEHT7vl3PTxu9eXO+efb7QwE4cymtgSRPno1GbNOu4LWL+hxT2BPiPO9v0NEcQ==
60 Hz, limit 5, turn size 300 | 77 | 4 | 6d87dade | As1QSvxuaotNSZYz4bHWamcf530DXciiVaF0r6svSSsHS9hh95j5w5q+vWxnEWJKpjk+sqq5
100 Hz, with rests, limit 2, turn size 3 | 288 | 4 | de9d51eb | AiQaUADqAKLmiZ2xSUfHxSDjTfQUTD+U1gE6Bbo+F5Gra9ZhAeIJBKcF6WKqKrkhjJMKd04YWLWc4ZbZpWdpdSrKpTrbvUbvANFP6+TK
several pieces, limit 4, turn size 5 | 84 | 0 | b9b0d064 | AtRKQAVGz+XAeeSLWQp43Cqtd4EkrOR9c8nLCx/LK4oJVm0M6sxMgtOb4qMcUeCRm8gbIyyqIsdsefpgMmyAKrw+em2mhOCBWuF99EORfzetccFLCA==
