# `network` fails after two other workflows have built on it. There's a spare network, which rescues
# `shop`, but no spare volume, so `database` is unwound, and `reports` with it.
service net
service compute
service storage

existing network spare on net

workflow network on net
  create network lan on net
  create volume disk on storage
  wait 3000
  fail

workflow shop on compute
  create server web on compute using lan

workflow storefront on net
  create balancer front on net using web

workflow database on storage
  create database db on compute using lan disk

workflow reports on compute
  create job nightly on compute using db

workflow logging on storage
  create bucket logs on storage

# It's down when the failure comes.
crash compute at 2900 for 400
