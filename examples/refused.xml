<session device="thermostat">
  <request><SetTarget><NewTarget>20</NewTarget></SetTarget></request>
  <reply><SetTargetResponse/></reply>
  <request><SetTarget><NewTarget>35</NewTarget></SetTarget></request>
  <reply><Fault><errorCode>601</errorCode></Fault></reply>
  <request><GetTarget/></request>
  <reply><GetTargetResponse><CurrentTarget>30</CurrentTarget></GetTargetResponse></reply>
  <quiet/>
</session>
