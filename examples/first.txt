service net
service compute
existing network spare on net

workflow base on net
  create network lan on net
  create volume disk on net
  wait 3000
  fail

workflow shop on compute
  create server web on compute using lan

workflow data on compute
  create database db on compute using disk
