year 2027
home New_York
limit 8
office hours 9:00 to 17:00 on weekdays

server cloud
  zone UTC

server london
  zone London
  timer vixie

server pune
  zone Kolkata

job donor sync
  when every 90 minutes during office hours
  on london
  run sync-donors

job board report
  when the last Friday of the month
  on cloud
  run make-report --month "$(date +%m)"

job backup
  when every day at 2:30am
  on cloud, pune
  run backup /srv
