stet 55 sha384:26ddffcae810c9e652173bd82c143449b901fbec22662ef3d37be99e9c436ea6b13803723d2f2c6d0cbd96cded67af8a

// All that this program may access. If its code needs more, stet check says what to add.
limits src/main.stet
  may read $--policy, /proc
  may run anything
  only src/service may use programs
  only src/service may use exec.any_program
  // These wait until no more orphans are exiting, which is up to the service.
  nobody may use Exec.adopted
  nobody may use exec.stop_adopted
  // This kills a process's whole group as soon as that one has exited.
  nobody may use exec.stop

// A sandboxed library may not inspect other processes, which is all that this one is for.
foreign src/links trusted
