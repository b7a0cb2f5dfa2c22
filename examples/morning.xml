<session device="thermostat">
  <event seq="0"><Target>18</Target><Temperature>17.2</Temperature></event>
  <request><SetTarget><NewTarget>21.5</NewTarget></SetTarget></request>
  <reply><SetTargetResponse/></reply>
  <event><Target>21.5</Target></event>
  <request><SetTarget><NewTarget>21.3</NewTarget></SetTarget></request>
  <reply><Fault><errorCode>601</errorCode></Fault></reply>
  <event><Temperature>17.9</Temperature></event>
  <request><SetMode><NewMode>Heat</NewMode></SetMode></request>
  <reply><SetModeResponse/></reply>
  <request><GetTarget/></request>
  <reply><GetTargetResponse><CurrentTarget>21.5</CurrentTarget></GetTargetResponse></reply>
  <quiet/>
</session>
