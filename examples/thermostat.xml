<?xml version="1.0" encoding="UTF-8"?>
<scpd xmlns="urn:schemas-upnp-org:service-1-0">
  <actionList>
    <action>
      <name>SetTarget</name>
      <argumentList>
        <argument>
          <name>NewTarget</name>
          <direction>in</direction>
          <relatedStateVariable>Target</relatedStateVariable>
        </argument>
      </argumentList>
    </action>
    <action>
      <name>SetMode</name>
      <argumentList>
        <argument>
          <name>NewMode</name>
          <direction>in</direction>
          <relatedStateVariable>Mode</relatedStateVariable>
        </argument>
      </argumentList>
    </action>
    <action>
      <name>GetTarget</name>
      <argumentList>
        <argument>
          <name>CurrentTarget</name>
          <direction>out</direction>
          <relatedStateVariable>Target</relatedStateVariable>
        </argument>
      </argumentList>
    </action>
    <action>
      <name>GetMode</name>
      <argumentList>
        <argument>
          <name>CurrentMode</name>
          <direction>out</direction>
          <relatedStateVariable>Mode</relatedStateVariable>
        </argument>
      </argumentList>
    </action>
    <action>
      <name>GetTemperature</name>
      <argumentList>
        <argument>
          <name>CurrentTemperature</name>
          <direction>out</direction>
          <relatedStateVariable>Temperature</relatedStateVariable>
        </argument>
      </argumentList>
    </action>
  </actionList>
  <serviceStateTable>
    <stateVariable sendEvents="yes">
      <name>Target</name>
      <dataType>r4</dataType>
      <allowedValueRange>
        <minimum>5</minimum><maximum>30</maximum><step>0.5</step>
      </allowedValueRange>
    </stateVariable>
    <stateVariable sendEvents="no">
      <name>Mode</name>
      <dataType>string</dataType>
      <allowedValueList>
        <allowedValue>Off</allowedValue>
        <allowedValue>Heat</allowedValue>
        <allowedValue>Eco</allowedValue>
      </allowedValueList>
    </stateVariable>
    <stateVariable sendEvents="yes" changesOnItsOwn="yes">
      <name>Temperature</name>
      <dataType>r4</dataType>
      <allowedValueRange>
        <minimum>-20</minimum><maximum>60</maximum>
      </allowedValueRange>
    </stateVariable>
  </serviceStateTable>
</scpd>
