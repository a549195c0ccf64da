db1.example.com retired db3.example.com
db2.example.com active
db3.example.com active
