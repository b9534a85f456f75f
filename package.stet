stet 55 sha384:26ddffcae810c9e652173bd82c143449b901fbec22662ef3d37be99e9c436ea6b13803723d2f2c6d0cbd96cded67af8a

limits src/main.stet
  // It reads only /proc, but the links in /proc/self/fd can lead anywhere.
  may read anything
  // It writes only the log. That can't be listed as $--log, since the keeper has no arguments.
  may edit anything
  only src/logbook may use files except files.read
  only src/logbook may use system.any_path
  may run anything
  only src/job, src/front may use exec.any_program
  only src/job, src/front may use Exec.signal
  only src/tree may use ProcessControl.signal
  only src/orphans may use Exec.signal_adopted
  nobody may use Exec.reap
  only src/lifeline may use system.any_setting
  only src/processes, src/lifeline, src/logbook may use files.read
  // The only socket is a Unix one between the front and the keeper. Its name is new in each run,
  // so it can't be listed. The claims in src/main.stet rule out every other kind of socket.
  may listen on anything:0
  may connect to anything
  only src/progress may use network, net.any_named_socket
